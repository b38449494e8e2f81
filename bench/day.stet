// A mail house's day, which is the load that the heap is tuned for. Each mailing loads addresses
// that all survive, and then makes a letter for each through the same helpers.
import pretenure { Caller, Handle, Heap, Shape, Site }
import random { Rng }

pub data Plan {
  mailings: Size = 20,
  addresses: Size = 1_000_000,
  suppressed: Size = 100_000,
  // Every fourth mailing holds this many letters before it prints them.
  batch: Size = 20_000,
}

// An address links to the next one, and then to its texts.
const next_link = 0
const first_text = 1

// Addresses and letters share all of these sites.
const text_site_count = 10

// Every text is cut from this.
const prose = "Our spring catalogue is here, with a fifth off your first order. ".repeat(16)

// The routines that work for one kind of mailing.
data Client { loader: Caller, writer: Caller }

type Day {
  plan: Plan,
  record_site: Site,
  table_site: Site,
  text_sites: List<Site>,
  corrector: Caller,
  rng: Rng,
  // What has been read of the address or the letter that's in hand.
  page: List<u8> = [],
  checksum: u64 = 0,
}

// Returns a checksum of what was read.
pub fn run(edit heap: Heap, plan: Plan) -> u64 {
  var day = Day {
    plan,
    record_site: heap.add_site("record"),
    table_site: heap.add_site("table"),
    text_sites: List.filled_by(text_site_count, n => heap.add_site("text {n}")),
    corrector: heap.add_caller("correct"),
    rng: random.new(1),
  }

  clients = ["catalogue", "invoice", "appeal", "survey", "renewal"].map(name => Client {
    loader: heap.add_caller("load {name}"),
    writer: heap.add_caller("write {name}"),
  })

  suppressor = heap.add_caller("suppress")
  suppressed = day.load_suppressed(edit heap, suppressor)
  for mailing in 0..plan.mailings {
    client = clients[mailing % clients.size]
    list = day.load(edit heap, client.loader)
    day.write_letters(edit heap, client.writer, list, is_batched: mailing % 4 == 3)
    heap.release(list)
  }

  for index in 0..plan.suppressed {
    address = heap.link(suppressed, index) else panic("the table was filled")
    day.read(edit heap, address, first_text)
    heap.release(address)
  }

  heap.release(suppressed)
  day.checksum
}

fn Day.load_suppressed(edit self, edit heap: Heap, caller: Caller) -> Handle {
  suppressed = heap.allocate(@table_site, caller, Shape { links: @plan.suppressed })
  for index in 0..@plan.suppressed {
    address = @new_address(edit heap, caller)
    heap.set_link(suppressed, index, address)
    heap.release(address)
  }

  suppressed
}

// Returns a record with no texts, which links to the first address.
fn Day.load(edit self, edit heap: Heap, caller: Caller) -> Handle {
  list = heap.allocate(@record_site, caller, Shape { links: first_text })
  var last = heap.duplicate(list)
  for _ in 0..@plan.addresses {
    address = @new_address(edit heap, caller)
    heap.set_link(last, next_link, address)
    heap.release(replace(edit last, address))
  }

  heap.release(last)
  list
}

fn Day.write_letters(edit self, edit heap: Heap, writer: Caller, list: Handle, is_batched: Bool) {
  var address = heap.duplicate(list), letters = List<Handle>(), count = 0
  while heap.follow(edit address, next_link) {
    @read(edit heap, address, first_text)
    letter = @new_letter(edit heap, writer)
    if is_batched { letters.push(letter) } else { @print(edit heap, letter) }
    if letters.size == @plan.batch { @print_all(edit heap, letters.take()) }

    count += 1
    if count % 100 == 0 {
      @set_text(edit heap, @corrector, address, first_text, @between(5, 40))
    }
  }

  @print_all(edit heap, letters)
  heap.release(address)
}

fn Day.print_all(edit self, edit heap: Heap, take letters: List<Handle>) {
  for letter in take letters { @print(edit heap, letter) }
}

fn Day.print(edit self, edit heap: Heap, take letter: Handle) {
  @read(edit heap, letter, 0)
  heap.release(letter)
}

fn Day.new_address(edit self, edit heap: Heap, caller: Caller) -> Handle {
  links = first_text + @between(3, 5)
  address = heap.allocate(@record_site, caller, Shape { links })
  for index in first_text..links {
    @set_text(edit heap, caller, address, index, @between(5, 40))
  }

  address
}

fn Day.new_letter(edit self, edit heap: Heap, caller: Caller) -> Handle {
  links = @between(3, 6)
  letter = heap.allocate(@record_site, caller, Shape { links })
  for index in 0..links {
    @set_text(edit heap, caller, letter, index, @between(20, 400))
  }

  letter
}

fn Day.set_text(
  edit self,
  edit heap: Heap,
  caller: Caller,
  record: Handle,
  index: Int,
  size: Size,
) {
  site = @text_sites[size % text_site_count]
  text = heap.allocate(site, caller, Shape { bytes: size })
  heap.bytes(text).copy_from(prose.bytes[size..2 * size])
  heap.set_link(record, index, text)
  heap.release(text)
}

// Copies out a record's texts. The checksum takes only a few bytes of the page, so that the time is
// the heap's and not a hash function's.
fn Day.read(edit self, edit heap: Heap, record: Handle, first: Int) {
  @page.clear()
  for index in first..heap.shape(record).links {
    text = heap.link(record, index) else panic("every text is set as its record is made")
    @page.extend(heap.bytes(text))
    heap.release(text)
  }

  taken = @page.load_le64(0) ^ @page.load_le64(@page.size / 2) ^ u64(@page.size)
  @checksum = (@checksum *% 31) +% taken
}

fn Day.between(edit self, low: Int, high: Int) -> Int { low + @rng.below(high - low + 1) }
