// Decides where each message's copy goes, and makes sure that saving it there harms no message.
import cli
import file_details
import io

// The messages can't all be copied into this folder.
pub data Clash { reason: Text }

pub fn place_for(message: cli.File, folder: cli.File) -> Path {
  name = message.path().name() else panic("check_places refuses a path with no name")
  "{folder.path()}/{name}"
}

// The system has said that the place is free, or else that it's neither a link nor any message.
pub spec fn is_safe(place: Path, messages: [cli.File]) -> Bool {
  any file_details.metadata(path, follows) returned there {
    path == place
      and not follows
      and if there is some(found) {
        found.kind != :link
          and every message in messages { is_other_than(message, (found.device, found.inode)) }
      } else {
        true
      }
  }
}

spec fn is_other_than(message: cli.File, id: (Int, Int)) -> Bool {
  any io.stat(path) returned there {
    path == message.path() and there is some(found) and (found.device, found.inode) != id
  }
}

spec fn is_among(message: cli.File, inputs: Map<(Int, Int), Text>) -> Bool {
  any io.stat(path) returned there {
    path == message.path() and there is some(found) and inputs.has((found.device, found.inode))
  }
}

pub fn check_places(messages: [cli.File], folder: cli.File) {
  claim if succeeds {
    every message in messages { is_safe(place_for(message, folder), messages) }
  }

  check_names(messages)
  inputs = identify(messages)
  for message in messages { check_place(place_for(message, folder), inputs) }
}

fn check_names(messages: [cli.File]) {
  var takers = Map<List<u8>, Text>()
  for message in messages {
    name = message.path().name() else fail Clash { reason: "{message.text()} has no file name" }
    if takers.get(name.bytes) is some(other) {
      fail Clash { reason: "{other} and {message.text()} have the same file name" }
    }

    takers[name.bytes] = message.text()
  }
}

// Finds each message by its device and inode, which are the same under any of its names.
fn identify(messages: [cli.File]) -> Map<(Int, Int), Text> {
  claim if succeeds {
    every message in messages { is_among(message, result) }
  }

  var inputs = Map<(Int, Int), Text>()
  for message in messages {
    found = io.stat(message.path()) else fail Clash { reason: "{message.text()} has gone" }
    inputs[(found.device, found.inode)] = message.text()
  }

  inputs
}

fn check_place(place: Path, inputs: Map<(Int, Int), Text>) {
  found = file_details.metadata(place, follow: false) else return

  // The program's limits don't let it see where a link leads, once that's outside the folder.
  if found.kind == :link {
    fail Clash { reason: "{place.display()} is a link, so a copy could overwrite a message" }
  }

  if inputs.get((found.device, found.inode)) is some(input) {
    fail Clash { reason: "{place.display()} would overwrite {input}" }
  }
}
