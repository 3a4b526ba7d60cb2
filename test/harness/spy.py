"""Watches the notes that the page gives to Web Audio, as it plays in real time."""

# This runs before the page does. `notes` has those that have been heard or are going to be: one
# that's asked for too late starts at once, and one that's stopped too late stays on the list.
# The notes of a file that's being saved are only counted, in `recorded`.
SPY = """
window.notes = [];
window.recorded = 0;
const seats = [], source = AudioBufferSourceNode.prototype, { connect, start, stop } = source;
source.connect = function (seat) {
  if (!seats.includes(seat)) seats.push(seat);
  this.voice = seats.indexOf(seat);
  return connect.call(this, seat);
};
source.start = function (when = 0) {
  if (this.context instanceof OfflineAudioContext) {
    recorded++;
  } else {
    window.beforeStart?.();
    window.audio = this.context;
    const asked = audio.currentTime, pitch = this.playbackRate.value;
    notes.push(this.note = { voice: this.voice, pitch, asked, start: Math.max(when, asked) });
  }
  start.call(this, when);
};
source.stop = function () {
  stop.call(this);
  this.note.wasStopped = true;
  if (this.note.start > audio.currentTime) notes.splice(notes.lastIndexOf(this.note), 1);
  window.afterStop?.();
};
window.starts = () => notes.map(note => note.start);
window.freeze = ms => { for (const end = performance.now() + ms; performance.now() < end; ); };
window.hear = more => { const all = notes.length + more; return until(() => notes.length >= all); };
"""
