// Three devices share a shopping list. Each keeps a stamp, and the version of its copy of the list.

import itc { Stamp, Version }
import json { Json }

// What one device sends to another. It has a version and not a stamp, so it gives away no portion.
data Note is Json { text: Text, version: Version }

type Device { name: Text, stamp: Stamp, note: Note }

fn Device.first(name: Str) -> Device {
  stamp = Stamp.seed()
  Device { name, stamp, note: Note { text: "", version: stamp.version() } }
}

fn Device.set_up(edit self, name: Str) -> Device {
  device = Device { name, stamp: @stamp.fork(), note: @note }
  device.report("is set up from {@name}")
  device
}

fn Device.write(edit self, text: Str) {
  @stamp.event()
  @note = Note { text, version: @stamp.version() }
  @report("writes '{text}'")
}

fn Device.message(self) -> Text { json.encode(@note) }

fn Device.receive(edit self, message: Str) {
  incoming = json.decode<Note>(message)
  @stamp.observe(incoming.version)
  match incoming.version.compare(@note.version) {
    :before | :equal => @report("ignores '{incoming.text}', which is old news")
    :after => {
      @note = incoming
      @report("takes '{@note.text}', which is newer")
    }
    :concurrent => {
      @report("finds that '{incoming.text}' conflicts with '{@note.text}'")

      // The stamp has heard of both changes by now, so the merged list comes after both.
      items = Set.of(@note.text.words().list() + incoming.text.words().list())
      @write(items.keys().join(" "))
    }
  }
}

// The retiring device's last changes are merged first, since a join moves no data.
fn Device.retire(edit self, take other: Device) {
  @receive(other.message())
  @stamp.join(other.stamp)
  @report("retires {other.name}")
}

fn Device.report(self, what: Str) { Console.print("{"{@stamp}".pad_end(24)}{@name} {what}") }

fn main() {
  var laptop = Device.first("laptop")
  laptop.write("tea")
  var phone = laptop.set_up("phone")
  var tablet = phone.set_up("tablet")
  delayed = laptop.message()

  phone.write("tea milk")
  tablet.receive(phone.message())
  tablet.receive(delayed)

  laptop.write("tea jam")
  tablet.receive(laptop.message())

  laptop.retire(tablet)
  laptop.retire(phone)
  laptop.write("tea milk jam eggs")
}
