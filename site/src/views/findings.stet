// The board's pairs in words, with the most dangerous first.
import fields
import extra/data_table { column }
import ../rules/channel { differences }
import ../rules/pairing { Pair, Verdict }
import ./board { link_class }
import ./focus { Focus }
import ./tables

// `at` is the pair's position in the list that was given.
data Finding { at: Int, visitor: Text, host: Text, verdict: Verdict }
Finding is fields.Fields

const columns = [
  column("visitor", "Visitors"),
  column("host", "Host"),
  column("verdict", "Finding"),
  column("differences", "Visitors vs host", has_data: false),
]

pub view Findings(pairs: [Pair], focused: Focus, on.pick: Focus) {
  var sort = ""
  live findings = List.filled_by(pairs.size, at => {
    Finding {
      at,
      visitor: pairs[at].visitor.channel.name,
      host: pairs[at].host.channel.name,
      verdict: pairs[at].verdict(),
    }
  })

  live query = data_table.Query { ..tables.whole(pairs.size), sort: @sort }
  live table = data_table.table(
    @findings,
    it => "{it.at}",
    columns,
    @query,
    default_sort: "verdict",
    on.query: @sort = value.sort,
  )

  <section class="card stack findings">
    <h2>"Every pair"</h2>
    <data_table.Table
      table={@table}
      label="Pairs"
      empty="These lists have no name or frequency in common."
      class="dense"
    >
      view cell(finding, field) {
        pair = pairs.get(finding.at) else return
        (ours, theirs) = (pair.visitor.channel, pair.host.channel)
        match field {
          "visitor" => <button
            class="plain row-link"
            aria-label="Trace {ours.name} with {theirs.name}"
            aria-current={if focus.of(pair) == focused { "true" } else { "false" }}
            on.click={on.pick(focus.of(pair))}
          >
            "{pair.visitor.number} · {ours.name}"
          </button>
          "host" => "{theirs.name}"
          "verdict" => <span class="verdict {link_class(pair)}">{finding.verdict.label}</span>
          else => for it in differences(ours.tuning, theirs.tuning) key it.setting {
            <div class="figures">
              <span class="muted">"{it.setting} "</span>"{it.first} vs {it.second}"
            </div>
          }
        }
      }
    </data_table.Table>
  </section>
}
