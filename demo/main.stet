// Three devices share some shopping lists. Each keeps a replica, and they sync by sending
// snapshots.

import itc { Replica, Snapshot }
import json { Json }

data ShoppingList { items: List<Text> }

// What one device sends to another. It has a snapshot and not a replica, so it gives away no
// portion.
data Message is Json { sender: Text, lists: Snapshot<ShoppingList> }

type Device { name: Text, lists: Replica<ShoppingList> }

// A real app saves its replica before a fork or a snapshot leaves the device.
fn Device.set_up(edit self, name: Str) -> Device {
  device = Device { name, lists: @lists.fork() }
  device.report("is set up from {@name}")
  device
}

fn Device.message(self) -> Text {
  json.encode(Message { sender: @name, lists: @lists.snapshot() })
}

fn Device.receive(edit self, text: Str) {
  message = json.decode<Message>(text)
  @lists.merge(message.lists)
  @report("hears from {message.sender}")
}

fn Device.write(edit self, shop: Str, take items: List<Text>) {
  @lists.write(shop, ShoppingList { items })
  @report("writes {shop}")
}

fn Device.delete(edit self, shop: Str) {
  @lists.delete(shop)
  @report("deletes {shop}")
}

// The combined list names the values that went into it, so it would spare any that came meanwhile.
fn Device.resolve_conflicts(edit self) {
  for shop in @lists.conflicts() {
    rivals = @lists.get(shop)
    items = Set.of(rivals.flat_map(each => each.value.items)).keys()
    @lists.write_over(shop, ShoppingList { items }, rivals.map(each => each.version))
    @report("resolves {shop}")
  }
}

fn Device.retire(edit self, take other: Device) {
  @lists.join(other.lists)
  @report("retires {other.name}")
}

fn Device.report(self, what: Str) {
  lists = @lists.keys().map(shop => {
    "{shop}: " + @lists.get(shop).map(each => each.value.items.join(" ")).join(" | ")
  })

  Console.print("{@name} {what}".pad_end(29) + "{@lists.version()}".pad_end(11) + lists.join("; "))
}

fn main() {
  var laptop = Device { name: "laptop", lists: Replica.seed() }
  laptop.write("grocer", ["tea"])
  laptop.write("baker", ["buns"])
  var phone = laptop.set_up("phone")
  var tablet = phone.set_up("tablet")
  delayed = laptop.message()

  phone.write("grocer", ["tea", "milk"])
  phone.delete("baker")
  tablet.receive(phone.message())
  tablet.receive(delayed)

  laptop.write("grocer", ["tea", "jam"])
  tablet.receive(laptop.message())
  tablet.resolve_conflicts()

  laptop.retire(tablet)
  laptop.retire(phone)
  laptop.write("baker", ["rye"])
}
