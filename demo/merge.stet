// A direct mail house's merge program. It loads addresses, which all survive, and then writes a
// letter to each, which dies once it's printed. Both jobs allocate through the same two helpers.
import pretenure { Caller, Handle, Heap, Shape, Site }

const surnames: List<Text> = ["Abara", "Brown", "Chen", "Dubois", "Eriksen", "Fernandez", "Gupta"]

const streets: List<Text> = [
  "Mill Lane", "Station Road", "High Street", "Orchard Close", "The Green",
]

const towns: List<Text> = ["Leeds", "Aberystwyth", "Kirkcaldy"]
const offer = "Our spring catalogue is here, with a fifth off your first order.\n"

// The links of an address.
const name_link = 0
const street_link = 1
const town_link = 2
const next_link = 3

pub data Merge { text_site: Site, record_site: Site, loader: Caller, writer: Caller }

pub fn Merge.new(edit heap: Heap) -> Merge {
  Merge {
    text_site: heap.add_site("text"),
    record_site: heap.add_site("record"),
    loader: heap.add_caller("load"),
    writer: heap.add_caller("letters"),
  }
}

// Returns a record with no fields, whose next link starts the list of addresses.
pub fn Merge.load(self, edit heap: Heap, count: Size) -> Handle {
  list = @new_record(edit heap, @loader, next_link + 1)
  var last = heap.duplicate(list)
  for number in 0..count {
    address = @new_record(edit heap, @loader, next_link + 1)
    @set_text(edit heap, @loader, address, name_link, surnames[number % surnames.size])
    street = "{number + 1} {streets[number % streets.size]}"
    @set_text(edit heap, @loader, address, street_link, street)
    @set_text(edit heap, @loader, address, town_link, towns[number % towns.size])
    heap.set_link(last, next_link, address)
    heap.release(replace(edit last, address))
  }

  heap.release(last)
  list
}

pub fn Merge.write_letters(self, edit heap: Heap, list: Handle, print: fn([u8])) {
  var address = heap.duplicate(list), page = List<u8>()
  while heap.follow(edit address, next_link) {
    letter = @new_letter(edit heap, address, edit page)
    page.clear()
    for index in 0..heap.shape(letter).links { add_field(edit heap, letter, index, edit page) }
    print(page)
    heap.release(letter)
  }

  heap.release(address)
}

// A letter has three paragraphs: the address, a greeting and the offer.
fn Merge.new_letter(self, edit heap: Heap, address: Handle, edit scratch: List<u8>) -> Handle {
  letter = @new_record(edit heap, @writer, 3)
  scratch.clear()
  for index in name_link..=town_link {
    add_field(edit heap, address, index, edit scratch)
    scratch.push('\n')
  }

  @set_text(edit heap, @writer, letter, 0, scratch)
  scratch.clear()
  scratch.extend("To the ")
  add_field(edit heap, address, name_link, edit scratch)
  scratch.extend(" family:\n")
  @set_text(edit heap, @writer, letter, 1, scratch)
  @set_text(edit heap, @writer, letter, 2, offer)
  letter
}

// A helper passes its caller on to the heap, which is how the two jobs are told apart.
fn Merge.new_record(self, edit heap: Heap, caller: Caller, fields: Size) -> Handle {
  heap.allocate(@record_site, caller, Shape { links: fields })
}

fn Merge.set_text(
  self,
  edit heap: Heap,
  caller: Caller,
  record: Handle,
  index: Int,
  contents: [u8],
) {
  text = heap.allocate(@text_site, caller, Shape { bytes: contents.size })
  heap.bytes(text).copy_from(contents)
  heap.set_link(record, index, text)
  heap.release(text)
}

fn add_field(edit heap: Heap, record: Handle, index: Int, edit out: List<u8>) {
  text = heap.link(record, index) else panic("every field is set as its record is made")
  out.extend(heap.bytes(text))
  heap.release(text)
}
