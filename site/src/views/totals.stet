// The season's score so far.
import ../player
import ../progress

pub view Totals() {
  totals = progress.totals(player.snapshots)

  <dl class="totals">
    <div><dt>"Renewals issued"</dt><dd>"{totals.issued}"</dd></div>
    <div class.is-good={totals.finished > 0}>
      <dt>"Really finished"</dt><dd>"{totals.finished}"</dd>
    </div>
    <div class.is-uneasy={totals.stragglers > 0}>
      <dt>"Stragglers"</dt><dd>"{totals.stragglers}"</dd>
    </div>
    <div class.is-bad={totals.down > 0}><dt>"Down"</dt><dd>"{totals.down}"</dd></div>
  </dl>
}
