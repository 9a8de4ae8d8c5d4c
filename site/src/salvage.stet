// Reads the diaries and the places that the browser has kept.
import json
import ./diary/diary { Shelf }
import ./places { Places }

pub fn read_shelf(text: Str) -> Shelf? { json.try_decode<Shelf>(text) }

pub fn read_places(text: Str) -> Places? { json.try_decode<Places>(text) }
