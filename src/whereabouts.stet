// Which time zones a customer might be in.

// What a client knows apart from the number, such as a billing address. It's confirmed if the
// customer has said where they are.
pub data Whereabouts { zones: List<Text> = [], is_confirmed: Bool = false }

// People keep their numbers when they move, and addresses go out of date. So neither rules out the
// other, and only the customer's own word rules out the number's zones.
pub fn Whereabouts.candidates(self, zones_of_number: [Text]) -> Set<Text> {
  claim every name: Text {
    result.has(name) == (@zones.has(name) or (not @is_confirmed and zones_of_number.has(name)))
  }

  var names = Set.of(@zones)
  if not @is_confirmed { names.extend(zones_of_number) }
  names
}
