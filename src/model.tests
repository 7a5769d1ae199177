// Runs generated days on the server and on a plain model, and compares them. The model has no
// ledger. It only knows which count is whose now, and what everyone should have got in all.
import json
import keys
import server/scenarios
import ./harness { Network, admin, assign_count, bottle, can, close_books, with_network }

with scenarios, Keys, keys.KeyChecks = harness.secrets()

type SackIndex = Int where 0 <= it <= 4
type CountIndex = Int where 0 <= it <= 3
type Few = Int where 1 <= it <= 150
type TagRead = right | torn_off | from_other_load | unknown

// What a center finds in a sack. Cola and Beer each sell both kinds of container.
data Found { cola_cans: Few, cola_bottles: Few?, beer_cans: Few?, beer_bottles: Few? }

type Action =
  | count(SackIndex, TagRead, Found)
  | count_tagged(SackIndex, Found)  // These two are cases of their own to be drawn more often.
  | count_untagged(SackIndex, Found)
  | assign(CountIndex, SackIndex)
  | release(CountIndex)
  | void(CountIndex)
  | write_off(SackIndex)
  | close

// Each sack is declared as 100 cans by a new shop, so it's advanced 1250 cents.
data ModelSack {
  shop: Int,
  load: Int,
  is_deducted: Bool = false,
  written_off_in: Int? = none,  // the closing that follows its write-off
}

// A producer, a container type and a quantity.
type Line = (Int, Int, Int)

data ModelCount {
  load: Int,
  tag: Text?,
  lines: List<Line>,
  sack: Int? = none,
  is_guess: Bool = false,
  was_taken_back: Bool = false,
  is_void: Bool = false,
}

fn deposit_of(kind: Int) -> Int {
  if kind == can { 25 } else { 8 }
}

fn ModelCount.cents(self) -> Int { @lines.sum(line => line.2 * deposit_of(line.1)) }
fn ModelCount.is_held(self) -> Bool { @sack is none and not @is_void }

// What a shop has had in all, and what it owes.
data Account { advanced: Int = 0, credited: Int = 0, deducted: Int = 0, debt: Int = 0 }

data Model {
  sacks: List<ModelSack>,
  counts: List<ModelCount> = [],
  next_closing: Int = 1,

  // As of the last closing: each shop's account, and each producer's containers of each type.
  accounts: Map<Int, Account> = Map(),
  billed: Map<(Int, Int), Int> = Map(),

  // Each path that shows a part of a past closing, and what it showed then.
  papers: Map<Text, Text> = Map(),
}

fn Model.count_of(self, sack: Int) -> Int? { @counts.find_where(count => count.sack == sack) }

fn Model.give(edit self, count: Int, sack: Int, is_guess: Bool = false) {
  @counts[count].sack = sack
  @counts[count].is_guess = is_guess
  @sacks[sack].is_deducted = true
}

fn Model.take_back(edit self, count: Int) {
  @counts[count].sack = none
  @counts[count].was_taken_back = true
}

fn Model.narrow(edit self, load: Int) {
  var missing = List<Int>(), open = List<Int>()
  for i, sack in @sacks {
    if sack.load == load and @count_of(i) is none { missing.push(i) }
  }

  for i, count in @counts {
    if count.load == load and count.is_held() { open.push(i) }
  }

  if missing.size != 1 or open.size != 1 { return }
  if @counts[open[0]].tag is not none or @counts[open[0]].was_taken_back { return }
  if @counts.any(count => count.tag == "S-{missing[0]}") { return }
  @give(open[0], missing[0], is_guess: true)
}

fn Model.report(edit self, net: Network, sack: Int, read: TagRead, found: Found) {
  load = if read == :from_other_load { 3 - @sacks[sack].load } else { @sacks[sack].load }
  tag: Text? = match read {
    :right | :from_other_load => "S-{sack}"
    :torn_off => none
    :unknown => "X"
  }

  all_lines: List<Line> = [
    (net.cola.id, can, found.cola_cans),
    (net.cola.id, bottle, found.cola_bottles else 0),
    (net.beer.id, can, found.beer_cans else 0),
    (net.beer.id, bottle, found.beer_bottles else 0),
  ]
  lines = all_lines.filter(line => line.2 > 0)
  expect net.center.report(load, "r{@counts.size}", tag, lines).status() == 201

  @counts.push(ModelCount { load, tag, lines })
  if read == :right {
    if @count_of(sack) is some(earlier) and @counts[earlier].is_guess { @take_back(earlier) }
    if @count_of(sack) is none { @give(@counts.size - 1, sack) }
  }

  @narrow(load)
}

fn Model.act(edit self, net: Network, action: Action) {
  match action {
    :count(sack, read, found) => @report(net, sack, read, found)
    :count_tagged(sack, found) => @report(net, sack, :right, found)
    :count_untagged(sack, found) => @report(net, sack, :torn_off, found)
    :assign(count, sack) => {
      is_held = @counts.get(count) is some(known) and known.is_held()
      is_allowed = is_held and @count_of(sack) is none
      expect (assign_count(count + 1, sack + 1).status() == 200) == is_allowed
      if is_allowed {
        @give(count, sack)
        @narrow(@counts[count].load)
        @narrow(@sacks[sack].load)
      }
    }
    :release(count) => {
      is_allowed = @counts.get(count) is some(known) and known.sack is not none
      expect (admin().delete("/counts/{count + 1}/assignment").status() == 200) == is_allowed
      if is_allowed { @take_back(count) }
    }
    :void(count) => {
      expect (admin().post("/counts/{count + 1}/void", "").status() == 200)
        == (count < @counts.size)
      if count < @counts.size {
        @take_back(count)
        @counts[count].is_void = true
      }
    }
    :write_off(sack) => {
      is_allowed = @count_of(sack) is none
      expect (admin().post("/sacks/{sack + 1}/write-off", "").status() == 200) == is_allowed
      if is_allowed {
        @sacks[sack].is_deducted = true
        @sacks[sack].written_off_in = @sacks[sack].written_off_in else @next_closing
      }
    }
    :close => @close(net)
  }
}

fn column(page: scenarios.Reply, name: Str) -> List<Int> {
  List.filled_by(page.int_at("items.size"), i => page.int_at("items.{i}.{name}"))
}

// Returns each item's fields, with spaces between them.
fn rows_of(page: scenarios.Reply, names: [Str]) -> List<Text> {
  List.filled_by(page.int_at("items.size"), i => {
    names.map(name => page.json_at("items.{i}.{name}")).join(" ")
  })
}

fn Model.read_paper(edit self, path: Str) -> scenarios.Reply {
  reply = admin().get(path)
  @papers[path] = reply.body
  reply
}

fn Model.close(edit self, net: Network) {
  closing = close_books()
  expect closing.int_at("id") == @next_closing
  expect closing.int_at("held_counts") == @counts.count(count => count.is_held())
  @check_settlements(net)
  @check_invoices(net)
  @check_uncounted_sacks()
  @next_closing += 1
}

fn Model.check_settlements(edit self, net: Network) {
  page = @read_paper("/settlements?closing_id={@next_closing}")
  for shop in [net.ann, net.bo] {
    var now = Account {}, earned = 0
    for i, sack in @sacks {
      if sack.shop != shop.id { continue }
      counted = @count_of(i).map(at => @counts[at].cents()) else 0
      now.advanced += 1250
      now.credited += counted
      if sack.is_deducted { now.deducted += 1250 }
      earned += if sack.is_deducted { counted } else { 1250 }
    }

    before = copy @accounts.get(shop.id) else Account {}
    (advanced, credited, deducted) = (
      now.advanced - before.advanced,
      now.credited - before.credited,
      now.deducted - before.deducted,
    )
    balance = advanced + credited - deducted - before.debt
    now.debt = max(-balance, 0)

    // A shop with no settlement reads as zeros.
    row = column(page, "shop_id").find(shop.id)
    settled = ["advanced", "credited", "deducted", "debt_before", "payout", "debt_after"].map(
      name => { row.map(at => page.int_at("items.{at}.{name}_cents")) else 0 }
    )
    expect settled == [advanced, credited, deducted, before.debt, max(balance, 0), now.debt]

    // In all, it has had what was counted, and the advances on the sacks that are still missing.
    expect column(shop.client.get("/settlements?limit=100"), "payout_cents").sum() - now.debt
      == earned
    @accounts[shop.id] = now
  }
}

fn Model.check_invoices(edit self, net: Network) {
  credited = @counts.filter(count => count.sack is not none).flat_map(count => count.lines)
  for producer in [net.cola, net.beer] {
    var lines = List<Text>(), total = 0
    for kind in [can, bottle] {
      in_all = credited.filter(line => line.0 == producer.id and line.1 == kind).sum(line => line.2)
      quantity = in_all - (@billed.get((producer.id, kind)) else 0)
      @billed[(producer.id, kind)] = in_all
      if quantity == 0 { continue }

      cents = quantity * deposit_of(kind)
      total += cents
      lines.push(
        json.object()
          .put("container_type_id", kind)
          .put("quantity", quantity)
          .put("deposit_cents", deposit_of(kind))
          .put("cents", cents)
          .finish()
      )
    }

    ids = column(producer.client.get("/invoices?closing_id={@next_closing}"), "id")
    expect ids.size == if lines.is_empty() { 0 } else { 1 }
    for id in ids {
      invoice = @read_paper("/invoices/{id}")
      expect invoice.json_at("lines") == "[{lines.join(",")}]"
      expect invoice.int_at("total_cents") == total
    }
  }
}

fn Model.check_uncounted_sacks(edit self) {
  var expected = List<Text>()
  for i, sack in @sacks {
    is_given_up = sack.written_off_in is some(closing) and closing < @next_closing
    if @count_of(i) is none and not is_given_up {
      expected.push("{i + 1} {sack.written_off_in is not none}")
    }
  }

  page = @read_paper("/closings/{@next_closing}/uncounted-sacks?limit=100")
  expect rows_of(page, ["sack_id", "is_written_off"]) == expected
}

test "the server agrees with a plain model" (actions: [Action; 30]) {
  set_time_limit(120s)
  with_network(net => {
    (ann, bo) = (net.ann, net.bo)
    _ = net.haul([(ann, "S-0", 100), (bo, "S-1", 100)])
    _ = net.haul([(ann, "S-2", 100), (bo, "S-3", 100), (bo, "S-4", 100)])
    places = [(ann.id, 1), (bo.id, 1), (ann.id, 2), (bo.id, 2), (bo.id, 2)]
    var model = Model { sacks: places.map(((shop, load)) => ModelSack { shop, load }) }
    for action in actions {
      model.act(net, action)
      sacks = admin().get("/sacks")
      for i in 0..5 {
        expected = model.count_of(i).map(at => "{at + 1}") else "null"
        expect sacks.json_at("items.{i}.count_id") == expected
      }
    }

    model.close(net)
    for path, body in model.papers { expect admin().get(path).body == body }
  })
}
