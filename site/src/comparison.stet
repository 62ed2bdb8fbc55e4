// What some tries have changed so far, site by site.
import fields
import ./calendar { Minute, span_text }
import ./progress
import ./replay { Snapshot }
import ./rerun
import ./season
import ./tries { Tries }

pub data Summary { renewal: Text, downtime: Text }
pub data Comparison { site: Size, with_tries: Summary, without: Summary }

pub Summary is fields.Fields
pub Comparison is fields.Fields

// A site counts as touched even if its tries are all still ahead.
pub fn of_touched_sites(all: Tries, now: Minute) -> List<Comparison> {
  (changed, original) = (rerun.at(all, now), season.at(now))
  List
    .filled_by(original.size, site => site)
    .filter(site => all.list.any(tried => tried.pick.site == site))
    .map(site => Comparison {
      site,
      with_tries: summary(changed[site]),
      without: summary(original[site]),
    })
}

// Only a site's first certificate can expire within the season.
fn summary(snapshot: Snapshot) -> Summary {
  downtime: Text = match snapshot.fate(0) {
    :unserved | :in_date | :retired(_) => "Never down"
    :failing(0) => "Just went down"
    :failing(minutes) | :failed(minutes) => "Down for {span_text(minutes)}"
  }

  Summary { renewal: progress.renewal_text(snapshot), downtime }
}
