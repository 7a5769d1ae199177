// Runs generated days on the server and on a plain model, and compares them. The model has no
// ledger. It only knows which count is whose now, and what everyone should have got in all.
import json
import keys
import server/scenarios
import ./harness {
  Network, Party, Settled, admin, assign_count, bottle, can, close_books, items_of, release_count,
  void_count, with_network, write_off_sack,
}

with scenarios, Keys, keys.KeyChecks = harness.secrets()

// An action names a sack, a count or a load by how many newer ones there are. It may not exist.
type SackAge = Int where 0 <= it <= 4
type CountAge = Int where 0 <= it <= 3
type LoadAge = Int where 0 <= it <= 2
type Few = Int where 1 <= it <= 150
type Miscount = Int where -14 <= it <= 14
type StrayBottles = Int where 1 <= it <= 6
type TagRead = right | torn_off | from_other_load | torn_off_on_other_load | unknown

// What a center finds in a sack. Cola and Beer each sell both kinds of container.
data Found { cola_cans: Few, cola_bottles: Few?, beer_cans: Few?, beer_bottles: Few? }

// What centers and operators do.
type Action =
  | count(SackAge, TagRead, Found)
  | count_tagged(SackAge, Found)  // These two are cases of their own to be drawn more often.
  | count_untagged(SackAge, Found)
  | count_near(SackAge, TagRead, Miscount, StrayBottles?)  // It finds about what was declared.
  | finish(SackAge)                                        // the load that has this sack
  | assign(CountAge, SackAge)
  | release(CountAge)
  | void(CountAge)
  | write_off(SackAge)
  | move(SackAge, LoadAge)
  | close

type Shop = ann | bo
type LowLimit = Int where 0 <= it <= 8_000

// What happens before a sack reaches its center. A sack is declared as a number of cans.
type Errand =
  | declare(Shop, Few)
  | withdraw(SackAge)
  | pick_up(SackAge)
  | hand_over(Shop, Few)  // It's declared and picked up.
  | deliver
  | set_limit(Shop, LowLimit)

type Step = action(Action) | errand(Errand)

// A sack's or a count's id is one more than its place in the model's list.
data ModelSack {
  shop: Shop,
  tag: Text,
  declared: Int,
  load: Int? = none,
  advance: Int = 0,
  is_deducted: Bool = false,
  is_withdrawn: Bool = false,
  is_written_off: Bool = false,
  was_listed_as_lost: Bool = false,  // by a closing since it last had a count
}

// A producer, a container type and a quantity.
type Line = (Int, Int, Int)

type Guess = last_sack | contents

data ModelCount {
  load: Int,
  tag: Text?,
  lines: List<Line>,
  sack: Int? = none,
  guess: Guess? = none,  // why it has its sack, if that was automatic and it has no tag
  was_taken_back: Bool = false,
  is_void: Bool = false,
}

fn deposit_of(kind: Int) -> Int {
  if kind == can { 25 } else { 8 }
}

fn ModelCount.cents(self) -> Int { @lines.sum(line => line.2 * deposit_of(line.1)) }
fn ModelCount.is_held(self) -> Bool { @sack is none and not @is_void }

fn ModelCount.is_untagged(self) -> Bool { @is_held() and @tag is none and not @was_taken_back }

// A sack is only declared to have cans.
fn ModelCount.fits(self, sack: ModelSack) -> Bool {
  [(can, sack.declared / 25), (bottle, 0)].all(((kind, declared)) => {
    gap = (@lines.filter(line => line.1 == kind).sum(line => line.2) - declared).abs()
    gap <= 5 or gap <= declared / 10
  })
}

fn ModelCount.is_too_much_for(self, sack: ModelSack) -> Bool {
  @cents() - 500 > sack.declared + sack.declared
}

// What a shop has had in all, and what it owes.
data Account { advanced: Int = 0, credited: Int = 0, deducted: Int = 0, debt: Int = 0 }

data Model {
  sacks: List<ModelSack> = [],
  counts: List<ModelCount> = [],
  last_load: Int = 0,
  is_last_load_open: Bool = false,
  finished_loads: Set<Int> = Set(),
  next_closing: Int = 1,
  limits: Map<Shop, Int> = Map(),  // those that an operator has set

  // As of the last closing: each shop's account, and each producer's containers of each type.
  accounts: Map<Int, Account> = Map(),
  billed: Map<(Int, Int), Int> = Map(),

  // Each path that shows a part of a past closing, and what it showed then.
  papers: Map<Text, Text> = Map(),
}

fn Shop.party(self, net: Network) -> Party {
  if self == :ann { net.ann } else { net.bo }
}

fn Model.sack_at(self, age: SackAge) -> Int { @sacks.size - 1 - age }
fn Model.count_at(self, age: CountAge) -> Int { @counts.size - 1 - age }

fn Model.count_of(self, sack: Int) -> Int? { @counts.find_where(count => count.sack == sack) }

fn Model.is_uncounted(self, sack: Int) -> Bool {
  @sacks.get(sack) is some(known) and not known.is_withdrawn and @count_of(sack) is none
}

fn Model.is_in_shop(self, sack: Int) -> Bool { @is_uncounted(sack) and @sacks[sack].load is none }

fn Model.is_missing(self, sack: Int) -> Bool {
  @is_uncounted(sack) and @sacks[sack].load is not none
}

// ## Shops and drivers

// It takes the first free tag, so a withdrawn sack's is used again.
fn Model.declare(edit self, net: Network, shop: Shop, cans: Int) {
  var number = 0
  while @sacks.any(sack => sack.tag == "S-{number}" and not sack.is_withdrawn) { number += 1 }
  expect shop.party(net).declare("S-{number}", cans).int_at("id") == @sacks.size + 1
  @sacks.push(ModelSack { shop, tag: "S-{number}", declared: cans * 25 })
}

fn money_so_far() -> List<Text> {
  ["/entries", "/settlements", "/invoices"][..].map(path => admin().get("{path}?limit=100").body)
}

fn Model.withdraw(edit self, net: Network, sack: Int) {
  (shop, before) = (@sacks.get(sack)?.shop else :ann, money_so_far())
  status = shop.party(net).client.delete("/sacks/{sack + 1}").status()
  expect (status == 204) == @is_in_shop(sack)
  expect money_so_far() == before
  if status == 204 { @sacks[sack].is_withdrawn = true }
}

// This is README.md's formula, on the shop's last ten counts.
fn Model.advance_on(self, sack: ModelSack) -> Int {
  var past = List<(Int, Int)>()
  for count in @counts {
    if count.sack is some(at) and @sacks[at].shop == sack.shop {
      past.push((@sacks[at].declared, min(@sacks[at].declared, count.cents())))
    }
  }

  if past.is_empty() { return sack.declared / 2 }
  latest = past.last_items(10)
  share = sack.declared * latest.sum(pair => pair.1) / latest.sum(pair => pair.0)
  if past.size < 3 { min(share, sack.declared / 2) } else { share }
}

fn Model.limit_of(self, shop: Shop) -> Int { @limits.get(shop) else 100_000 }

fn Model.outstanding(self, shop: Shop) -> Int {
  @sacks.filter(sack => sack.shop == shop and not sack.is_deducted).sum(sack => sack.advance)
}

fn Model.open_load(edit self, net: Network) {
  if not @is_last_load_open { @last_load = net.open_load() }
  @is_last_load_open = true
}

fn Model.deliver(edit self, net: Network) {
  @open_load(net)
  expect net.driver.deliver(@last_load).status() == 200
  @is_last_load_open = false
}

fn Model.pick_up(edit self, net: Network, at: Int) {
  sack = copy @sacks.get(at) else return
  if sack.is_withdrawn { return }  // Its tag may be another sack's by now.

  @open_load(net)
  status = net.driver.pick_up(@last_load, sack.shop.party(net), sack.tag).status()
  expect status == if @is_in_shop(at) { 201 } else { 409 }
  if @is_in_shop(at) {
    room = @limit_of(sack.shop) - @outstanding(sack.shop)
    @sacks[at].advance = max(min(@advance_on(sack), room), 0)
    @sacks[at].load = @last_load
  }
}

fn Model.run_errand(edit self, net: Network, errand: Errand) {
  match errand {
    :declare(shop, cans) => @declare(net, shop, cans)
    :withdraw(age) => @withdraw(net, @sack_at(age))
    :pick_up(age) => @pick_up(net, @sack_at(age))
    :hand_over(shop, cans) => {
      @declare(net, shop, cans)
      @pick_up(net, @sack_at(0))
    }
    :deliver => @deliver(net)
    :set_limit(shop, cents) => {
      expect harness.set_limit(shop.party(net), cents).status() == 200
      @limits[shop] = cents
    }
  }
}

// ## Centers and operators

fn Model.give(edit self, count: Int, sack: Int, guess: Guess? = none) {
  @counts[count].sack = sack
  @counts[count].guess = guess
  @sacks[sack].was_listed_as_lost = false
  @sacks[sack].is_deducted = @sacks[sack].load is not none
}

// Only an operator gives a sack a count that's far above its declaration.
fn Model.offer(edit self, count: Int, sack: Int, guess: Guess? = none) {
  if not @counts[count].is_too_much_for(@sacks[sack]) { @give(count, sack, guess) }
}

fn Model.take_back(edit self, count: Int) {
  @counts[count].sack = none
  @counts[count].was_taken_back = true
}

fn Model.missing_from(self, load: Int) -> List<Int> {
  List.filled_by(@sacks.size, i => i).filter(i => @sacks[i].load == load and @count_of(i) is none)
}

fn Model.held_on(self, load: Int) -> List<Int> {
  List.filled_by(@counts.size, i => i).filter(i => @counts[i].load == load and @counts[i].is_held())
}

fn Model.was_tag_read(self, sack: Int) -> Bool {
  @counts.any(count => count.tag == @sacks[sack].tag)
}

fn Model.is_in_doubt(self, count: ModelCount) -> Bool {
  count.sack is not none
    and count.guess is some(guess)
    and @missing_from(count.load).any(sack => guess == :last_sack or count.fits(@sacks[sack]))
}

// No shop keeps an untagged count that could be another's sack.
fn Model.undo_doubts(edit self) {
  while @counts.find_where(count => @is_in_doubt(count)) is some(at) { @counts[at].sack = none }
}

fn Model.match_by_contents(edit self, load: Int) {
  var fitting = List<(Int, Int)>()
  for count in @held_on(load) {
    for sack in @missing_from(load) {
      if @counts[count].fits(@sacks[sack]) { fitting.push((count, sack)) }
    }
  }

  for (count, sack) in fitting {
    is_alone = fitting.count(pair => pair.0 == count or pair.1 == sack) == 1
    if is_alone and @counts[count].is_untagged() and not @was_tag_read(sack) {
      @offer(count, sack, :contents)
    }
  }
}

fn Model.narrow(edit self, load: Int) {
  if @finished_loads.has(load) { @match_by_contents(load) }
  [sack] = @missing_from(load) else return
  [count] = @held_on(load) else return
  if @counts[count].is_untagged() and not @was_tag_read(sack) { @offer(count, sack, :last_sack) }
}

fn Model.finish(edit self, net: Network, age: SackAge) {
  load = @sacks.get(@sack_at(age))?.load else return
  is_open = load == @last_load and @is_last_load_open
  expect net.center.finish(load).status() == if is_open { 409 } else { 200 }
  if is_open { return }
  @finished_loads.add(load)
  @narrow(load)
}

// No load here is ever full.
fn Model.move(edit self, sack: Int, load: Int) {
  status = harness.move_sack(sack + 1, load).status()
  if @sacks.get(sack)?.is_withdrawn else true {
    expect status == 404
  } else if load < 1 {
    expect status == 400
  } else {
    expect status == if @is_missing(sack) { 200 } else { 409 }
  }

  if status == 200 and @sacks[sack].load is some(old_load) and old_load != load {
    @sacks[sack].load = load
    @undo_doubts()
    @narrow(old_load)
    @narrow(load)
  }
}

// A sack that has no pickup turns up on the latest load.
fn Model.report(edit self, net: Network, age: SackAge, read: TagRead, found: Found) {
  sack = copy @sacks.get(@sack_at(age)) else return
  var load = sack.load else max(@last_load, 1)
  if read is :from_other_load | :torn_off_on_other_load {
    load = if load > 1 { load - 1 } else { 2 }
  }

  while load > @last_load or (load == @last_load and @is_last_load_open) { @deliver(net) }

  tag: Text? = match read {
    :right | :from_other_load => sack.tag
    :torn_off | :torn_off_on_other_load => none
    :unknown => "X"
  }

  all_lines: List<Line> = [
    (net.cola.id, can, found.cola_cans),
    (net.cola.id, bottle, found.cola_bottles else 0),
    (net.beer.id, can, found.beer_cans else 0),
    (net.beer.id, bottle, found.beer_bottles else 0),
  ]
  lines = all_lines.filter(line => line.2 > 0)
  expect net.center.report(load, "r{@counts.size}", tag, lines).status() == 201

  @counts.push(ModelCount { load, tag, lines })
  if @sacks.find_where(each => each.tag == tag and not each.is_withdrawn) is some(at) {
    if @count_of(at) is some(earlier) and @counts[earlier].guess is not none { @take_back(earlier) }
    if @count_of(at) is none and @sacks[at].load == load { @offer(@counts.size - 1, at) }
  }

  @undo_doubts()
  @narrow(load)
}

fn Model.act(edit self, net: Network, action: Action) {
  match action {
    :count(age, read, found) => @report(net, age, read, found)
    :count_tagged(age, found) => @report(net, age, :right, found)
    :count_untagged(age, found) => @report(net, age, :torn_off, found)
    :count_near(age, read, miscount, bottles) => {
      declared = @sacks.get(@sack_at(age))?.declared else return
      cans = (declared / 25 + miscount).clamp(2, 300)
      @report(net, age, read, Found {
        cola_cans: cans / 2,
        cola_bottles: none,
        beer_cans: cans - cans / 2,
        beer_bottles: bottles.map(how_many => Few(how_many)),
      })
    }
    :finish(age) => @finish(net, age)
    :assign(count_age, sack_age) => {
      (count, sack) = (@count_at(count_age), @sack_at(sack_age))
      is_held = @counts.get(count) is some(known) and known.is_held()
      is_allowed = is_held and @is_uncounted(sack)
      expect (assign_count(count + 1, sack + 1).status() == 200) == is_allowed
      if is_allowed {
        @give(count, sack)
        @narrow(@counts[count].load)
        if @sacks[sack].load is some(load) { @narrow(load) }
      }
    }
    :release(age) => {
      count = @count_at(age)
      is_allowed = @counts.get(count) is some(known) and known.sack is not none
      expect (release_count(count + 1).status() == 200) == is_allowed
      if is_allowed { @take_back(count) }
    }
    :void(age) => {
      count = @count_at(age)
      expect (void_count(count + 1).status() == 200) == (count >= 0)
      if count >= 0 {
        @take_back(count)
        @counts[count].is_void = true
      }
    }
    :write_off(age) => {
      sack = @sack_at(age)
      is_allowed = @is_missing(sack)
      expect (write_off_sack(sack + 1).status() == 200) == is_allowed
      if is_allowed {
        @sacks[sack].is_deducted = true
        @sacks[sack].is_written_off = true
      }
    }
    :move(sack_age, load_age) => @move(@sack_at(sack_age), @last_load - load_age)
    :close => @close(net)
  }

  @undo_doubts()
}

// ## Closings

// Returns each item's fields, with spaces between them.
fn rows_of(page: scenarios.Reply, names: [Str]) -> List<Text> {
  items_of(page).map(item => names.map(name => item.json_at(name)).join(" "))
}

fn Model.read_paper(edit self, path: Str) -> scenarios.Reply {
  reply = admin().get(path)
  @papers[path] = reply.body
  reply
}

fn Model.close(edit self, net: Network) {
  closing = close_books()
  expect closing.int_at("id") == @next_closing
  expect closing.int_at("held_counts") == @counts.count(count => count.is_held())
  @check_settlements(net)
  @check_invoices(net)
  @check_uncounted_sacks()
  @next_closing += 1
}

fn Model.check_settlements(edit self, net: Network) {
  page = @read_paper("/settlements?closing_id={@next_closing}")
  for which in Shop.all {
    shop = which.party(net)
    var now = Account {}, earned = 0
    for i, sack in @sacks {
      if sack.shop != which { continue }
      counted = @count_of(i).map(at => @counts[at].cents()) else 0
      now.advanced += sack.advance
      now.credited += counted
      if sack.is_deducted { now.deducted += sack.advance }
      earned += if @is_missing(i) and not sack.is_deducted { sack.advance } else { counted }
    }

    before = copy @accounts.get(shop.id) else Account {}
    (advanced, credited, deducted) = (
      now.advanced - before.advanced,
      now.credited - before.credited,
      now.deducted - before.deducted,
    )
    balance = advanced + credited - deducted - before.debt
    now.debt = max(-balance, 0)

    // A shop with no settlement reads as zeros.
    row = items_of(page).first_where(each => each.int_at("shop_id") == shop.id)
    expect (row.map(each => harness.settled_by(each)) else Settled {}) == Settled {
      advanced,
      credited,
      deducted,
      debt_before: before.debt,
      payout: max(balance, 0),
      debt_after: now.debt,
    }

    // In all, it has had what was counted, and the advances on the sacks that are still missing.
    settlements = items_of(shop.client.get("/settlements?limit=100"))
    expect settlements.sum(each => each.int_at("payout_cents")) - now.debt == earned
    @accounts[shop.id] = now
  }
}

fn Model.check_invoices(edit self, net: Network) {
  credited = @counts.filter(count => count.sack is not none).flat_map(count => count.lines)
  for producer in [net.cola, net.beer] {
    var lines = List<Text>(), total = 0
    for kind in [can, bottle] {
      in_all = credited.filter(line => line.0 == producer.id and line.1 == kind).sum(line => line.2)
      quantity = in_all - (@billed.get((producer.id, kind)) else 0)
      @billed[(producer.id, kind)] = in_all
      if quantity == 0 { continue }

      cents = quantity * deposit_of(kind)
      total += cents
      lines.push(
        json.object()
          .put("container_type_id", kind)
          .put("quantity", quantity)
          .put("deposit_cents", deposit_of(kind))
          .put("cents", cents)
          .finish()
      )
    }

    ids = items_of(producer.client.get("/invoices?closing_id={@next_closing}"))
      .map(each => each.int_at("id"))
    expect ids.size == if lines.is_empty() { 0 } else { 1 }
    for id in ids {
      invoice = @read_paper("/invoices/{id}")
      expect invoice.json_at("lines") == "[{lines.join(",")}]"
      expect invoice.int_at("total_cents") == total
    }
  }
}

// Each missing sack is listed, unless it has been listed as written off since it last had a count.
fn Model.check_uncounted_sacks(edit self) {
  var expected = List<Text>()
  for i in 0..@sacks.size {
    if @is_missing(i) and not @sacks[i].was_listed_as_lost {
      load = @sacks[i].load else panic("a missing sack has a load")
      expected.push("{i + 1} {@sacks[i].is_written_off} {load} {@finished_loads.has(load)}")
      @sacks[i].was_listed_as_lost = @sacks[i].is_written_off
    }
  }

  page = @read_paper("/closings/{@next_closing}/uncounted-sacks?limit=100")
  expect rows_of(page, ["sack_id", "is_written_off", "load_id", "is_load_finished"]) == expected
}

// ## Tests

fn Model.check_sacks(self, net: Network) {
  var expected = List<Text>()
  for i, sack in @sacks {
    count_id = @count_of(i).map(at => "{at + 1}") else "null"
    load_id = sack.load.map(load => "{load}") else "null"
    if not sack.is_withdrawn { expected.push("{i + 1} {load_id} {count_id} {sack.advance}") }
  }

  expect rows_of(admin().get("/sacks?limit=100"), ["id", "load_id", "count_id", "advance_cents"])
    == expected
  for shop in Shop.all {
    expect shop.party(net).limit() == (@limit_of(shop), @outstanding(shop))
  }
}

fn Model.check_guesses(self) {
  reported = items_of(admin().get("/counts?limit=100"))
  for i, count in @counts {
    shown: Guess? = match reported[i].text_at("reason") {
      "only_missing_sack" => :last_sack
      "contents" => :contents
      else => none
    }

    expect shown == if count.sack is none { none } else { count.guess }
  }
}

// The opening is only compared at its end, to save time.
fn play(opening: [Step], steps: [Step]) {
  with_network(net => {
    var model = Model {}
    for i, step in opening + steps {
      match step {
        :action(action) => model.act(net, action)
        :errand(errand) => model.run_errand(net, errand)
      }

      if i + 1 >= opening.size {
        model.check_sacks(net)
        model.check_guesses()
      }
    }

    model.close(net)
    for path, body in model.papers { expect admin().get(path).body == body }
  })
}

test "the server agrees with a plain model on two loads of sacks" (actions: [Action; 30]) {
  set_time_limit(5m)
  hauls: List<Errand> = [
    :hand_over(:ann, 100),
    :hand_over(:bo, 100),
    :deliver,
    :hand_over(:ann, 100),
    :hand_over(:bo, 100),
    :hand_over(:bo, 100),
    :deliver,
  ]
  play(hauls.map(errand => Step.errand(errand)), actions.map(action => Step.action(action)))
}

// Each of Ann's past sacks is declared and counted differently, so that it matters which are used.
fn past_sacks(how_many: Int) -> List<Step> {
  var steps = List<Step>()
  for i in 0..how_many {
    found = Found { cola_cans: 20 + 9 * i, cola_bottles: none, beer_cans: none, beer_bottles: none }
    steps.push(:errand(:hand_over(:ann, 140 - 5 * i)))
    steps.push(:action(:count_tagged(0, found)))
  }

  steps
}

// A new shop, one that's only just trusted, and one whose oldest sack no longer matters.
table Record | sacks: Int {
  new        | 0
  trusted    | 3
  long       | 11
}

test "the server agrees with a plain model as sacks come and go" (
  record: Record,
  steps: [Step; 40],
) {
  set_time_limit(5m)
  play(past_sacks(record.sacks), steps)
}

test "the server agrees with a plain model when a shop keeps reaching its limit" (
  limit: LowLimit,
  rounds: [(Few, Step, Action); 12],
) {
  set_time_limit(5m)
  steps = rounds.flat_map(((cans, step, action)) => {
    [Step.errand(:hand_over(:ann, cans)), step, Step.action(action)]
  })

  play([:errand(:set_limit(:ann, limit))], steps)
}

test "the server agrees with a plain model when a count leaves a shop's record" {
  (record, taken_back) = (each(Record.trusted, :long), each(Action.release(1), :void(1)))
  pickup: Step = :errand(:hand_over(:ann, 100))
  play(past_sacks(record.sacks), [
    pickup,
    :action(taken_back),
    pickup,
    :action(:assign(1, 0)),
    pickup,
  ])
}

test "the server agrees with a plain model when a shop's first sack is counted after its second" {
  found = Found { cola_cans: 99, cola_bottles: none, beer_cans: none, beer_bottles: none }
  (pickup, late_count) =
    ([Step.errand(:hand_over(:ann, 100))], [Step.action(:count_tagged(1, found))])
  play(pickup[..] + past_sacks(1) + late_count + past_sacks(9), pickup)
}

test "the server agrees with a plain model when a load is narrowed down and then reopened" {
  found = Found { cola_cans: 99, cola_bottles: none, beer_cans: 7, beer_bottles: none }

  // These are the ways to account for Bo's sack, which leave Ann's as the untagged one.
  ways: List<List<Action>> = [
    [:count_tagged(0, found)],
    [:count_untagged(0, found), :assign(0, 0)],
    [:count(0, :from_other_load, found), :assign(0, 0)],
  ]
  way = ways[each(0..ways.size)]
  undo: List<Action> = [:close, each(Action.release(0), :void(0)), :close]
  play(
    [
      :errand(:hand_over(:ann, 100)),
      :errand(:hand_over(:bo, 100)),
      :action(:count_untagged(1, found)),
    ],
    (way + undo + way).map(action => Step.action(action)),
  )
}

test "the server agrees with a plain model as written-off sacks gain and lose counts" (
  periods: [[Action; 3]; 10],
) {
  set_time_limit(5m)
  opening: List<Step> = [
    :errand(:hand_over(:ann, 100)),
    :errand(:hand_over(:bo, 100)),
    :action(:write_off(0)),
    :action(:write_off(1)),
  ]
  actions = periods.flat_map(period => period[..] + [Action.close])
  play(opening, actions.map(action => Step.action(action)))
}

test "the server agrees with a plain model however a written-off sack loses its count" {
  found = Found { cola_cans: 99, cola_bottles: none, beer_cans: none, beer_bottles: none }

  // Bo's sack is counted by its tag, which leaves the untagged count to Ann's. She loses it when
  // either count is taken back, and when her tag is read and that count is taken back too.
  counts: List<Action> = [:count_untagged(1, found), :count_tagged(0, found)]
  losses: List<List<Action>> = [
    [:release(1)],
    [:void(1)],
    [:release(0)],
    [:void(0)],
    [:count_tagged(1, found), :void(0)],
  ]
  loss = losses[each(0..losses.size)]
  (close, maybe_close) = ([Action.close], List.filled(each(0, 1), Action.close))
  play(
    [:errand(:hand_over(:ann, 100)), :errand(:hand_over(:bo, 100)), :action(:write_off(1))],
    (maybe_close + counts + close + loss + close).map(action => Step.action(action)),
  )
}

type Gap = Int where 6 <= it <= 16
type Slip = Int where -6 <= it <= 6

// A count is voided, an untagged one comes in, anything happens, and the load is finished again.
data Round { voided: CountAge, counted: SackAge, slip: Slip, action: Action }

// Each sack is a little larger than the last, so a count may fit its neighbor too. The counts come
// in one by one, which lets each be matched once the sack before it has been.
test "the server agrees with a plain model on a finished load of similar sacks" (
  sacks: [(Shop, Gap, Slip); 5],
  rounds: [Round; 6],
) {
  set_time_limit(5m)
  var hauls = List<Step>(), actions: List<Action> = [:finish(0)], cans = 40
  for i, (shop, gap, slip) in sacks {
    cans += gap
    hauls.push(:errand(:hand_over(shop, cans)))
    actions.push(:count_near(4 - i, if i == 0 { :right } else { :torn_off }, slip, none))
  }

  for round in rounds {
    actions.extend([:void(round.voided), :count_near(round.counted, :torn_off, round.slip, none)])
    actions.extend([round.action, :finish(0)])
  }

  play(hauls + [Step.errand(:deliver)], actions.map(action => Step.action(action)))
}

// A sack is counted on either load with no tag, one is moved to either load, and anything happens.
data Swap {
  counted: SackAge,
  is_on_own_load: Bool,
  slip: Slip,
  moved: SackAge,
  is_to_newest: Bool,
  action: Action,
}

// The loads take turns to get the sacks, so one that's moved may fit a count of its neighbor's.
test "the server agrees with a plain model as similar sacks are moved between two loads" (
  gaps: [Gap; 5],
  finished: [Bool; 2],
  swaps: [Swap; 6],
) {
  set_time_limit(5m)
  var hauls = List<Step>(), actions = List<Action>()
  for first in [1, 0] {
    for i in first..5 by 2 {
      shop: Shop = if first == 0 { :ann } else { :bo }
      hauls.push(:errand(:hand_over(shop, 40 + gaps[..=i].sum())))
    }

    hauls.push(:errand(:deliver))
    if finished[first] { hauls.push(:action(:finish(0))) }
  }

  for swap in swaps {
    read: TagRead = if swap.is_on_own_load { :torn_off } else { :torn_off_on_other_load }
    actions.push(:count_near(swap.counted, read, swap.slip, none))
    actions.extend([:move(swap.moved, if swap.is_to_newest { 0 } else { 1 }), swap.action])
  }

  play(hauls, actions.map(action => Step.action(action)))
}

// Every sack is counted with no tag, and then tags are read, anywhere and with any contents.
test "the server agrees with a plain model as tags turn up after their sacks were matched" (
  sacks: [(Shop, Gap, Slip); 4],
  is_finished: Bool,
  readings: [(SackAge, Bool, Found, Action); 4],
) {
  set_time_limit(5m)
  var hauls = List<Step>(), actions = List<Action>(), cans = 20
  if is_finished { actions.push(:finish(0)) }
  for i, (shop, gap, slip) in sacks {
    cans += gap
    hauls.push(:errand(:hand_over(shop, cans)))
    actions.push(
      :count_near(3 - i, if is_finished or i == 3 { :torn_off } else { :right }, slip, none)
    )
  }

  for (age, is_on_own_load, found, action) in readings {
    actions.extend([
      :count(age, if is_on_own_load { :right } else { :from_other_load }, found),
      action,
    ])
  }

  play(hauls + [Step.errand(:deliver)], actions.map(action => Step.action(action)))
}

// A sack is given a count while it's in its shop, which may be taken back. Then anything happens,
// and a sack is withdrawn.
data Mistake {
  shop: Shop,
  found: Found,
  undo: Undo,
  is_settled: Bool,
  step: Step,
  withdrawn: SackAge,
}

type Undo = kept | released | voided

test "the server agrees with a plain model as sacks are counted in their shops, and withdrawn" (
  mistakes: [Mistake; 5],
) {
  set_time_limit(5m)
  var steps = List<Step>()
  for mistake in mistakes {
    steps.push(:errand(:declare(mistake.shop, 100)))
    steps.extend([:action(:count_untagged(0, mistake.found)), :action(:assign(0, 0))])
    if mistake.is_settled { steps.push(:action(:close)) }
    if mistake.undo == :released { steps.push(:action(:release(0))) }
    if mistake.undo == :voided { steps.push(:action(:void(0))) }
    steps.extend([mistake.step, :errand(:withdraw(mistake.withdrawn))])
  }

  play([], steps)
}
