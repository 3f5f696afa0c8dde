// The reasons that a building is listed instead of being counted.

pub type Fault =
  | unreadable(Unreadable)
  | outside_zone
  | too_large
  | crosses_itself
  | rings_clash
  | no_area

pub fn Fault.reason(self) -> Text {
  match self {
    :unreadable(why) => "unreadable outline: {why.message()}"
    :outside_zone => "outside the zone"
    :too_large => "too large"
    :crosses_itself => "crosses itself"
    :rings_clash => "courtyard outside the roof or parts that overlap"
    :no_area => "no area"
  }
}

// A mistake in WKT has its offset in that text.
pub data Unreadable { mistake: Mistake, offset: Size? = none }

pub fn Unreadable.message(self) -> Text {
  offset = @offset else return @mistake.message
  "{@mistake.message}, at character {offset + 1} of the outline"
}

pub table Mistake | message: Str {
  open_ring       | "a ring doesn't end where it starts"

  // In WKT.
  not_a_polygon   | "expected POLYGON or MULTIPOLYGON"
  no_opening      | "expected an opening bracket"
  no_closing      | "expected a comma or a closing bracket"
  no_number       | "expected a plain decimal number"
  too_far         | "a coordinate is beyond 100,000 km"
  trailing_text   | "expected the end of the outline"

  // In GeoJSON.
  no_geometry     | "the feature has no geometry"
  other_geometry  | "expected a Polygon or a MultiPolygon"
  no_array        | "expected an array in the coordinates"
  empty           | "a ring or a part is empty"
  bad_position    | "a position isn't two or more numbers"
}
