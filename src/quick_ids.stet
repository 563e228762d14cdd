// Works out the ids of many blocks at once. This is only for speed, and is proved to give the same
// ids as the plain way. Where many origins meet, it takes two shortcuts: a part that's in several
// blocks is encoded only once, and blocks that have the same parts are hashed only once.
import ./blocks { Places, are_at }
import ./changes { Change }
import ./groups { Group }
import ./ids { Named, in_order }

// The id that a group of the parts at those places would have.
pub spec fn is_id_at(id: Text, places: Places, open: [Group]) -> Bool {
  in_order(places) returns _
    and cache_shared_parts(open) returns _
    and id_at(in_order(places), open, cache_shared_parts(open)) returns _
    and id_at(in_order(places), open, cache_shared_parts(open)) == id
}

pub fn of_each(all_places: [Places], open: [Group]) -> List<Text> {
  claim result.size == all_places.size
  claim every at, places in all_places { is_id_at(result[at], places, open) }

  cache = cache_shared_parts(open)
  var known = Map<Named<Size>, Text>(), found = List<Text>()
  for done, places in all_places {
    invariant every listed, id in known {
      id_at(listed, open, cache) returns _ and id_at(listed, open, cache) == id
    }

    invariant found.size == done
      and every at in 0..done { is_id_at(found[at], all_places[at], open) }

    listed = in_order(places)
    if not known.has(listed) { known[listed] = id_at(listed, open, cache) }
    found.push(known[listed])
  }

  found
}

// The text that a part puts into an id, by the part's case and the position of its group.
type TextCache = Map<(Text, Size), Frozen<Text>>

spec fn is_text_at(text: Frozen<Text>, place: (Text, Size), open: [Group]) -> Bool {
  place.1 < open.size and ids.is_text_of(text, place.0, open[place.1].changes.get(place.0))
}

spec fn is_cache_of(cache: TextCache, open: [Group]) -> Bool {
  every place, text in cache { is_text_at(text, place, open) }
}

// A part with one origin is in just one block, so keeping its text would only cost memory.
fn cache_shared_parts(open: [Group]) -> TextCache {
  claim is_cache_of(result, open)

  var cache: TextCache = Map()
  for at, group in open {
    if group.cause is :calculation(starts) and starts.size > 1 {
      for id, piece in group.changes { cache[(id, at)] = Frozen.of(ids.case_text(id, piece)) }
    }
  }

  cache
}

fn id_at(places: Named<Size>, open: [Group], cache: TextCache) -> Text {
  ids.of_texts(texts_at(places, open, cache))
}

fn texts_at(places: Named<Size>, open: [Group], cache: TextCache) -> List<Frozen<Text>> {
  claim result.size == places.size
  claim if is_cache_of(cache, open) {
    every at, place in places { is_text_at(result[at], place, open) }
  }

  var texts = List<Frozen<Text>>()
  for done, place in places {
    invariant texts.size == done

    (id, at) = place
    texts.push(copy cache.get(place) else Frozen.of(ids.case_text(id, open[at].changes[id])))
  }

  texts
}

// The id is the one that `ids.of_changes` gives for those parts.
pub proof fn shortcuts_keep_the_id(
  id: Text,
  places: Places,
  open: [Group],
  pieces: Map<Text, Change>,
) {
  require is_id_at(id, places, open), are_at(pieces, places, open)

  claim if ids.of_changes(pieces) returns plain { id == plain }

  (listed, cache) = (in_order(places), cache_shared_parts(open))
  (plain, quick) = (ids.case_texts(pieces), texts_at(listed, open, cache))
  prove every case: Text { pieces.has(case) == places.has(case) }
  prove every case in places.keys().sorted() {
    places.has(case) and pieces.keys().sorted().has(case)
  }

  prove every case in pieces.keys().sorted() {
    pieces.has(case) and places.keys().sorted().has(case)
  }

  same_members_sorted(pieces.keys().sorted(), places.keys().sorted(), (a, b) => a < b)
  prove plain.size == quick.size
  prove every at, place in listed {
    place.0 == pieces.keys().sorted()[at]
      and identical(pieces.get(place.0), open[place.1].changes.get(place.0))
  }

  prove every at in 0..plain.size { plain[at].value == quick[at].value }
}
