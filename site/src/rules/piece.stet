// A piece is all that a skywatcher composes. It's what is saved, shared and undone.
import codec
import json { Json }
import ./passage { Passage }
import ./ring { Ring }
import ./scale { Scale }
import ./system { System }

pub data Piece {
  system: System,
  ring: Ring,
  scale: Scale,
  passage: Passage? = none,
  has_glare: Bool = false,
}

pub Piece is Json

// This is the tick at which the piece opens.
pub fn Piece.start(self) -> Int { @passage?.start() else 0 }

// A piece's code is text that can go in a link.
pub fn Piece.code(self) -> Text { codec.base64_url(json.encode(self)) }

pub fn piece_from_code(code: Str) -> Piece? {
  bytes = try codec.from_base64(code)
  json.try_decode<Piece>(try bytes.utf8())
}
