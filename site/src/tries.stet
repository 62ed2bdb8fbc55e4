// What the audience has tried. Only the tries are kept, and never how they turned out.
import ./calendar { Minute }
import ./season { Pick }

pub const limit = 20

// A link spells these by their names.
pub table Action | verb: Str {
  copy           | "Copy to"
  reload         | "Reload"
  fix            | "Fix the cause on"
}

pub data Try { at: Minute, action: Action, pick: Pick }
  where 0 <= at <= season.end, season.has(pick)

pub type Tries { pub readonly list: List<Try> }
  claim @list.size <= 20
  claim is_by_time(@list)

pub spec fn is_by_time(list: [Try]) -> Bool {
  every later in 0..list.size {
    every earlier in 0..later { list[earlier].at <= list[later].at }
  }
}

pub fn Tries.new() -> Tries { Tries { list: [] } }

// Returns false if the list is full.
pub fn Tries.add(edit self, tried: Try) -> Bool {
  spec before = old @list
  claim result == (before.size < 20)
  claim result or @list == before

  // It goes after the others of its minute, and they all keep their order.
  claim if result {
    any place in 0..=before.size {
      @list == before[..place] + [tried] + before[place..]
        and every i, other in before { (i < place) == (other.at <= tried.at) }
    }
  }

  // Whatever else is in the list, its server's card tells of it at once.
  claim if result {
    @last_on(tried.pick, tried.at) is some(number) and @list[number] == tried
  }

  if @list.size >= limit { return false }
  @list.insert(@list.partition_point(other => other.at <= tried.at), tried)
  true
}

pub fn Tries.remove(edit self, number: Size) {
  claim @list == (old @list)[..number] + (old @list)[number + 1..]

  _ = @list.remove(number)
}

// Whether the season may have left its original course by this minute.
pub fn Tries.have_begun(self, now: Minute) -> Bool {
  claim result == any tried in @list { tried.at <= now }

  @list.first() is some(earliest) and earliest.at <= now
}

// The position of a server's last try up to this minute, or of its very last if they're all ahead.
// It can't go by the order of the presses, since a link to the same moment doesn't carry that.
pub fn Tries.last_on(self, pick: Pick, now: Minute) -> Size? {
  claim (result is none) == every tried in @list { tried.pick != pick }
  claim if result is some(number) { number < @list.size and @list[number].pick == pick }

  // It's only one that's still ahead if they all are, and it's the last of its kind.
  claim if result is some(number) {
    is_ahead = @list[number].at > now
    every i, other in @list {
      if other.pick == pick {
        if is_ahead { other.at > now and i <= number } else { other.at > now or i <= number }
      }
    }
  }

  so_far = @list.find_last_where(tried => tried.pick == pick and tried.at <= now)
  if so_far is none { @list.find_last_where(tried => tried.pick == pick) } else { so_far }
}

// As in "80640.copy.cdn-4,80640.reload.cdn-4".
pub fn Tries.spelling(self) -> Text {
  @list.map(tried => "{tried.at}.{tried.action.name}.{tried.pick.name()}").join(",")
}

// It's none if there are too many, or if any one of them is wrong.
pub fn parse(spelling: Str) -> Tries? {
  var all = Tries()
  if spelling.is_empty() { return all }
  for item in spelling.split(',') {
    if not all.add(try parse_one(item)) { return none }
  }

  all
}

fn parse_one(spelling: Str) -> Try? {
  [minute, step, name] = spelling.split('.').list() else return none
  at = try minute.to_int()
  if not (0 <= at <= season.end) { return none }
  Try { at, action: try Action.from_name(step), pick: try season.find(name) }
}
