// A save that hasn't been read or locked, for a test that needs no disk unless it writes.
pub fn unopened() -> SaveFile { SaveFile { place: Place { folder: ".", path: "save" } } }
