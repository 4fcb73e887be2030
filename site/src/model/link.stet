// A camera, as the query of a link to the page.
import url { Param }
import ./camera { Camera, Name }
import ./curtain { Tension }

// A query that has none of a camera's parameters is `absent`.
pub type Link = absent | damaged | intact(Camera)

pub fn Link.camera(self) -> Camera {
  if self is :intact(camera) { camera } else { Camera {} }
}

// What's between an address's ? and its #.
pub fn query_of(address: Str) -> Str { address.cut('#').0.cut('?').1 else "" }

pub fn query_for(camera: Camera) -> Text {
  // A link opens exactly the camera and the name that it was made from.
  claim read_link(result) == :intact(camera)

  var params: List<Param> = [
    Param { name: "first", value: "{camera.first_tension}" },
    Param { name: "second", value: "{camera.second_tension}" },
  ]
  if not camera.name.is_empty() { params.push(Param { name: "name", value: camera.name }) }
  url.build_query(params)
}

pub fn read_link(query: Str) -> Link {
  first = url.find_param(query, "first")
  second = url.find_param(query, "second")
  given_name = url.find_param(query, "name")
  if first is none and second is none and given_name is none { return :absent }

  first_tension = read_tension(first) else return :damaged
  second_tension = read_tension(second) else return :damaged
  name = Name.of(given_name else "") else return :damaged
  :intact(Camera { first_tension, second_tension, name })
}

fn read_tension(param: Text?) -> Tension? { Tension.of(try (try param).parse_digits(10)) }
