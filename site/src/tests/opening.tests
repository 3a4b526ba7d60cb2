// These are the ways in which the page tests open the page.
import json
import test_tabs { BrowserTab, open_blank_tab }
import ../rules/passage { Passage }
import ../rules/piece { Piece }

with test_tabs

pub fn link_to(piece: Piece) -> Text { "/#{piece.code()}" }

// The browser has this in its storage from an earlier visit.
pub fn open_with_stored(key: Str, text: Str) -> BrowserTab {
  tab = open_blank_tab()
  tab.store(:local, key, text)
  tab.visit("/")
  tab
}

pub fn open_as_own(piece: Piece) -> BrowserTab { open_with_stored("piece", json.encode(piece)) }

// A passage is there to be played, which is quicker with few frames.
pub fn open_passage(piece: Piece, from: Int, to: Int) -> BrowserTab {
  tab = open_as_own(Piece { ..piece, passage: Passage { from, to } })
  tab.set_frame_rate(4)
  tab
}

pub fn open_on_touch_screen(width: Int, height: Int) -> BrowserTab {
  tab = open_blank_tab()
  tab.add_touch_screen()
  tab.resize(width, height)
  tab.visit("/")
  tab
}
