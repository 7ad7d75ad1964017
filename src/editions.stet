// Each layout that's saved in a folder is an edition. layout.json lists its own and those that came
// before it, and a book names the one that it was drawn from. So a book whose edition isn't listed
// is newer than layout.json. A count wouldn't do, since a folder can go on from an older copy.
import codec
import json
import sha256
import ./layout { Plan }

// Whether `listed` has all of the `others`.
pub fn cover(listed: [Text], others: [Text]) -> Bool {
  claim result == every edition in others { listed.has(edition) }

  known = Set.of(listed)
  others.all(edition => known.has(edition))
}

// Returns the editions for a plan that has none yet, with its own last. `last` are those that
// layout.json lists, and `drawn` are the books'.
pub fn following(plan: Plan, last: [Text], drawn: [Text]) -> List<Text> {
  // The books that a run doesn't get to replace can't have the next run refused.
  claim every edition in drawn { result.has(edition) }

  contents = sha256.sha256(json.encode(plan))
  before = Set.of(last + drawn).keys()

  // A run that changes nothing gives the same edition again, so a copy of the last is still good.
  same = with_own(last[..max(last.size - 1, 0)], contents)
  if cover(same, before) { same } else { with_own(before, contents) }
}

// The name depends on the earlier ones too, so going back to an old list makes a new edition.
fn with_own(earlier: [Text], contents: [u8]) -> List<Text> {
  digest = sha256.sha256(concat([contents, earlier.join(" ")]))
  earlier + [codec.hex(digest[..8])]
}
