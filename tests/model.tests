// Runs generated sessions on the package, and on a slow model that shares no code with it.
import bytes
import remembered_picks { Candidate, Picks, Settings }

// There are few of each, so that steps often overlap.
table Query | text: Str {
  empty     | ""
  f         | "f"
  fi        | "fi"
  fil       | "fil"
  fo        | "fo"
}

type Context = editor | shell
type Item = a | b | c | d
type Score = Int where 0 <= it <= 40
type SmallLimit = Int where 1 <= it <= 6

data Place { query: Query, context: Context }
type Step = pick(Place, Item) | rerank(Place, List<(Item, Score)>) | forget(Item) | wait

// The half-life is a day, and the model keeps the day of every pick.
data Habit { place: Place, item: Item, days: List<Int> }

type Model {
  limit: Int,
  today: Int = 0,
  habits: List<Habit> = [],
  leaders: List<(Place, Item)> = [],
}

fn thousandths(a: Place, b: Place) -> Int {
  short = min(a.query.text.size, b.query.text.size)
  long = max(a.query.text.size, b.query.text.size)
  if a.query.text[..short] != b.query.text[..short] { return 0 }
  share = if short == long { 1000 } else { 500 * (short + 1) / (long + 1) }
  share / (if a.context == b.context { 1 } else { 4 })
}

fn Model.weight(self, habit: Habit) -> Int {
  habit.days.sum(day => Int(2).pow(20 - (@today - day)))
}

fn Model.pick(edit self, place: Place, item: Item) {
  if @habits.find_where(habit => habit.place == place and habit.item == item) is some(at) {
    @habits[at].days.push(@today)
  } else if @habits.size < @limit {
    @habits.push(Habit { place, item, days: [@today] })
  } else {
    everyone = List.filled_by(@habits.size, at => at)
    others =
      everyone.filter(at => @habits[at].item != item or thousandths(@habits[at].place, place) == 0)
    choices = if others.is_empty() { everyone } else { others }
    weakest = choices.sorted_by(at => (@weight(@habits[at]), @habits[at].days.max() else 0))[0]
    var days: List<Int> = [@today]
    if others.is_empty() { days.extend(@habits[weakest].days) }
    @habits[weakest] = Habit { place, item, days }
  }
}

// This is in 1024ths of a point.
fn Model.total(self, place: Place, entry: (Item, Score)) -> Int {
  own = @habits.filter(habit => habit.item == entry.0)
  weight = own.sum(habit => @weight(habit) * thousandths(habit.place, place) / 1000)
  1024 * entry.1 + 20 * weight.isqrt()
}

fn Model.rerank(edit self, place: Place, entries: [(Item, Score)]) -> List<(Item, Score)> {
  var ranked = entries.sorted_by(entry => -@total(place, entry))
  if ranked.is_empty() { return ranked }

  if ranked.find_where(entry => @leaders.has((place, entry.0))) is some(at)
      and @total(place, ranked[0]) - @total(place, ranked[at]) <= 10 * 1024 {
    leader = ranked.remove(at)
    ranked.insert(0, leader)
  }

  others = @leaders.filter(leader => leader.0 != place)
  @leaders = copy others.last_items(@limit - 1)
  @leaders.push((place, ranked[0].0))
  ranked
}

fn candidates(entries: [(Item, Score)]) -> List<Candidate> {
  entries.map(((item, score)) => Candidate { id: item.name, score })
}

test "it ranks just as the model does" (limit: SmallLimit, steps: List<Step>) {
  var picks = Picks.new(Settings { limit, half_life: 24h }), model = Model { limit }
  for step in steps {
    now = Moment.epoch() + 24h * model.today
    match step {
      :pick(place, item) => {
        picks.pick(place.query.text, item.name, place.context.name, now)
        model.pick(place, item)
      }
      :rerank(place, entries) => {
        expect picks.rerank(place.query.text, candidates(entries), place.context.name, now)
          == candidates(model.rerank(place, entries))
      }
      :forget(item) => {
        picks.forget(item.name)
        model.habits.retain(habit => habit.item != item)
        model.leaders.retain(leader => leader.1 != item)
      }
      // The model's weights are only exact for this long. The next test has no such limit.
      :wait => if model.today < 16 { model.today += 1 }
    }

    expect picks.memory_count() == model.habits.size
  }
}

// Hours come in any order, and lie near each other or many half-lives apart.
type Hour = Int where -2000 <= it <= 2000
data Visit { place: Place, item: Item, hour: Hour }

fn Picks.visit(edit self, visit: Visit) {
  @pick(visit.place.query.text, visit.item.name, visit.place.context.name, at_hour(visit.hour))
}

fn Picks.ids(edit self, place: Place, scores: [Score; 4], hour: Int) -> List<Text> {
  all = Item.all.map(item => Candidate { id: item.name, score: scores[Int(item)] })
  @rerank(place.query.text, all, place.context.name, at_hour(hour)).map(candidate => candidate.id)
}

fn at_hour(hour: Int) -> Moment { Moment.epoch() + 1h * hour }

test "whatever the clock does, a pick never lowers its item or passes the limit" (
  limit: SmallLimit,
  visits: List<(Visit, [Score; 4], u8)>,
) {
  var picks = Picks.new(Settings { limit, half_life: 100h })
  for (visit, scores, delay) in visits {
    before = picks.ids(visit.place, scores, visit.hour + delay)
    picks.visit(visit)
    after = picks.ids(visit.place, scores, visit.hour + delay)
    expect after.find(visit.item.name) is some(new)
      and before.find(visit.item.name) is some(was)
      and new <= was
    expect after.sorted() == ["a", "b", "c", "d"]
    expect picks.memory_count() <= limit
  }
}

test "while there's room, forgetting an item is the same as never picking it" (
  visits: List<Visit>,
  forgotten: Item,
) {
  settings = Settings { limit: visits.size + 1, half_life: 100h }
  var picks = Picks.new(settings), without = Picks.new(settings)
  for visit in visits {
    picks.visit(visit)
    if visit.item != forgotten { without.visit(visit) }
  }

  picks.forget(forgotten.name)
  expect bytes.encode(picks) == bytes.encode(without)
}
