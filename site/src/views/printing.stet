// The last step, which shows the two printouts as they'll come out.
import browser
import icons { Icon }
import ../desk
import ../planning
import ../rules/radio { Radio }
import ../rules/shortfall { Shortfall }
import ../rules/work_order
import ../steps
import ./crew_card { CrewCard }
import ./reprogramming_list { ReprogrammingList }

const card_counts = [1, 2, 4, 6, 8, 12, 20]

pub view Printing(radio: Radio) {
  var card_count = 2

  <div class="row screen-only">
    <button class="primary" on.click={Window.print()}>
      <Icon name={icons.printer}/>"Print the list and cards"
    </button>
    <select aria-label="Cards to print" value={edit @card_count}>
      for count in card_counts {
        <option value="{count}">{count.with_noun("card", "cards")}</option>
      }
    </select>
    <button class="ghost end" on.click={download_finished_list()}>
      <Icon name={icons.download}/>"Download the finished list"
    </button>
  </div>
  if not planning.missing.is_all_settled() {
    <p class="alert warning screen-only">
      <span>
        "The crew still {what_is_open(planning.missing)}, and both printouts say so. "
        <button class="link" on.click={steps.go_to(:settle)}>"Go back and settle"</button>
      </span>
    </p>
  }
  <div class="printouts">
    <ReprogrammingList radio={radio}/>
    <div class="cards">
      for number in 1..=@card_count { <div class.spare={number > 1}><CrewCard/></div> }
    </div>
  </div>
}

fn what_is_open(missing: Shortfall) -> Text {
  (gaps, lacking) = (missing.gaps, missing.transfers.size)
  direct = gaps.count(gap => gap.direct_slot is not none)
  var parts = List<Text>()
  if lacking > 0 {
    parts.push("lacks {lacking} of its own emergency channels in this zone")
  }

  if direct < gaps.size {
    parts.push("can't talk on {host_channels(gaps.size - direct)}")
  }

  if direct > 0 { parts.push("reaches {host_channels(direct)} only directly") }
  parts.join(" and ")
}

fn host_channels(count: Int) -> Text { count.with_noun("host channel", "host channels") }

fn download_finished_list() {
  name = "{desk.current.name_of(:visitors)} channels.csv"
  all = desk.current.finished_zones(desk.visitor_listing, desk.host_listing)
    else panic("this step is drawn only for a finished radio")
  Files.download(File([work_order.to_csv(all)], name))
}
