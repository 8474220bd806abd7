// Reads the names that tests write out by hand.
import ./chord { Chord }
import ./key { Key }

pub fn key_named(name: Str) -> Key { Key.read(name) else panic("{name} isn't a key") }

pub fn chord_named(name: Str) -> Chord { chord.parse(name) else panic("{name} isn't a chord") }
