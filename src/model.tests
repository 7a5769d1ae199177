// Runs generated days on the server and on a plain model, and compares them. The model has no
// ledger. It only knows which count is whose now, and what everyone should have got in all.
import keys
import server/scenarios
import ./harness { Network, admin, assign_count, bottle, can, close_books, with_network }

with scenarios, Keys, keys.KeyChecks = harness.secrets()

type SackIndex = Int where 0 <= it <= 4
type CountIndex = Int where 0 <= it <= 3
type Few = Int where 1 <= it <= 150
type TagRead = right | torn_off | from_other_load | unknown

type Action =
  | count(SackIndex, TagRead, Few)
  | count_tagged(SackIndex, Few)  // These two are cases of their own to be drawn more often.
  | count_untagged(SackIndex, Few)
  | assign(CountIndex, SackIndex)
  | release(CountIndex)
  | void(CountIndex)
  | write_off(SackIndex)
  | close

// Each sack is declared as 100 cans by a new shop, so it's advanced 1250 cents.
data ModelSack { shop: Int, load: Int, is_deducted: Bool = false, is_written_off: Bool = false }

data ModelCount {
  load: Int,
  tag: Text?,
  cola_cents: Int,
  beer_cents: Int,
  sack: Int? = none,
  is_guess: Bool = false,
  was_taken_back: Bool = false,
  is_void: Bool = false,
}

data Model { sacks: List<ModelSack>, counts: List<ModelCount> = [] }

fn Model.count_of(self, sack: Int) -> Int? { @counts.find_where(count => count.sack == sack) }

fn Model.give(edit self, count: Int, sack: Int, is_guess: Bool = false) {
  @counts[count].sack = sack
  @counts[count].is_guess = is_guess
  @sacks[sack].is_deducted = true
}

fn Model.take_back(edit self, count: Int) {
  @counts[count].sack = none
  @counts[count].was_taken_back = true
}

fn Model.narrow(edit self, load: Int) {
  var missing = List<Int>(), open = List<Int>()
  for i, sack in @sacks {
    if sack.load == load and @count_of(i) is none { missing.push(i) }
  }

  for i, count in @counts {
    if count.load == load and count.sack is none and not count.is_void { open.push(i) }
  }

  if missing.size != 1 or open.size != 1 { return }
  if @counts[open[0]].tag is not none or @counts[open[0]].was_taken_back { return }
  if @counts.any(count => count.tag == "S-{missing[0]}") { return }
  @give(open[0], missing[0], is_guess: true)
}

fn Model.report(edit self, net: Network, sack: Int, read: TagRead, cans: Int) {
  load = if read == :from_other_load { 3 - @sacks[sack].load } else { @sacks[sack].load }
  tag: Text? = match read {
    :right | :from_other_load => "S-{sack}"
    :torn_off => none
    :unknown => "X"
  }

  lines = [(net.cola.id, can, cans), (net.beer.id, bottle, 3)]
  expect net.center.report(load, "r{@counts.size}", tag, lines).status() == 201

  @counts.push(ModelCount { load, tag, cola_cents: cans * 25, beer_cents: 24 })
  if read == :right {
    if @count_of(sack) is some(earlier) and @counts[earlier].is_guess { @take_back(earlier) }
    if @count_of(sack) is none { @give(@counts.size - 1, sack) }
  }

  @narrow(load)
}

fn Model.act(edit self, net: Network, action: Action) {
  match action {
    :count(sack, read, cans) => @report(net, sack, read, cans)
    :count_tagged(sack, cans) => @report(net, sack, :right, cans)
    :count_untagged(sack, cans) => @report(net, sack, :torn_off, cans)
    :assign(count, sack) => {
      is_held = @counts.get(count) is some(found) and found.sack is none and not found.is_void
      is_allowed = is_held and @count_of(sack) is none
      expect (assign_count(count + 1, sack + 1).status() == 200) == is_allowed
      if is_allowed {
        @give(count, sack)
        @narrow(@counts[count].load)
        @narrow(@sacks[sack].load)
      }
    }
    :release(count) => {
      is_allowed = @counts.get(count) is some(found) and found.sack is not none
      expect (admin().delete("/counts/{count + 1}/assignment").status() == 200) == is_allowed
      if is_allowed { @take_back(count) }
    }
    :void(count) => {
      expect (admin().post("/counts/{count + 1}/void", "").status() == 200)
        == (count < @counts.size)
      if count < @counts.size {
        @take_back(count)
        @counts[count].is_void = true
      }
    }
    :write_off(sack) => {
      is_allowed = @count_of(sack) is none
      expect (admin().post("/sacks/{sack + 1}/write-off", "").status() == 200) == is_allowed
      if is_allowed {
        @sacks[sack].is_deducted = true
        @sacks[sack].is_written_off = true
      }
    }
    :close => @close(net)
  }
}

fn column(page: scenarios.Reply, name: Str) -> List<Int> {
  List.filled_by(page.int_at("items.size"), i => page.int_at("items.{i}.{name}"))
}

fn Model.close(self, net: Network) {
  id = close_books().int_at("id")
  for shop in [net.ann, net.bo] {
    var earned = 0, deducted = 0
    for i, sack in @sacks {
      if sack.shop != shop.id { continue }
      if sack.is_deducted { deducted += 1250 } else { earned += 1250 }
      if @count_of(i) is some(at) { earned += @counts[at].cola_cents + @counts[at].beer_cents }
    }

    settlements = shop.client.get("/settlements")
    expect column(settlements, "payout_cents").sum()
        - settlements.int_at("items.0.debt_after_cents")
      == earned
    expect column(settlements, "deducted_cents").sum() == deducted
  }

  matched = @counts.filter(count => count.sack is not none)
  expect column(net.cola.client.get("/invoices"), "total_cents").sum()
    == matched.sum(count => count.cola_cents)
  expect column(net.beer.client.get("/invoices"), "total_cents").sum()
    == matched.sum(count => count.beer_cents)

  listed = column(admin().get("/closings/{id}/uncounted-sacks"), "sack_id")
  for i, sack in @sacks {
    if @count_of(i) is not none {
      expect not listed.has(i + 1)
    } else if not sack.is_written_off {
      expect listed.has(i + 1)
    }
  }
}

test "the server agrees with a plain model" (actions: [Action; 30]) {
  set_time_limit(120s)
  with_network(net => {
    (ann, bo) = (net.ann, net.bo)
    _ = net.haul([(ann, "S-0", 100), (bo, "S-1", 100)])
    _ = net.haul([(ann, "S-2", 100), (bo, "S-3", 100), (bo, "S-4", 100)])
    places = [(ann.id, 1), (bo.id, 1), (ann.id, 2), (bo.id, 2), (bo.id, 2)]
    var model = Model { sacks: places.map(((shop, load)) => ModelSack { shop, load }) }
    for action in actions {
      model.act(net, action)
      sacks = admin().get("/sacks")
      for i in 0..5 {
        expected = model.count_of(i).map(at => "{at + 1}") else "null"
        expect sacks.json_at("items.{i}.count_id") == expected
      }
    }

    model.close(net)
  })
}
