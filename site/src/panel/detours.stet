// The offered detours, side by side. The one that's chosen is tried out on the map.
import fields
import icons { Icon }
import extra/data_table
import ../attention
import ../desk
import ../map/drawing
import ../rules/comparison { Offer }
import ../rules/sides { Side }
import ../rules/wording { carrier }
import ./listing_dialog { ListingDialog }
import ./map_file_dialog { MapFileDialog }
import ./offer { OfferDetails }

// The row for the routes as they are has no detour. One that doesn't join has no figures.
data Row {
  detour: Int?,
  name: Text,
  terms: Text,
  is_best: Bool,
  is_disclosed: Bool,
  shared: Int?,
  unknown: Int?,
  risks: Int?,
}

Row is fields.Fields

pub view Detours() {
  if desk.assessment.outlook == :incomplete {
    <p class="empty">"Detours can be compared once there are two routes."</p>
    return
  }

  <Comparison/>
  if attention.previewed is some(id) and desk.study.detour(id) is some(detour) {
    <OfferDetails key={id} detour={detour}/>
  } else {
    <div class="more">
      <p class="muted">
        if desk.study.detours.is_empty() {
          "When a carrier offers another way, draw it to see what it would leave shared."
        } else {
          "Choose an offer to try it on the map. The best leaves the fewest metres shared or unknown. "
          "An offer with an undisclosed segment of its own is never best, and has no bearing on which other is."
        }
      </p>
      for side in Side.all { <NewOffer side={side}/> }
    </div>
  }
}

view NewOffer(side: Side) {
  var is_listing = false
  var is_opening = false
  name = carrier(desk.study, side)

  <div class="new-offer">
    <button on.click={drawing.begin(:detour(side))}>
      <Icon name={icons.route} class="side-{side.name}"/>"Draw a detour for {name}"
    </button>
    <button
      class="icon"
      aria-label="Type or paste a detour for {name}"
      data-tip="Type or paste"
      on.click={@is_listing = true}
    >
      <Icon name={icons.clipboard_paste}/>
    </button>
    <button
      class="icon"
      aria-label="Open a file of a detour for {name}"
      data-tip="Open a KML or GeoJSON file"
      on.click={@is_opening = true}
    >
      <Icon name={icons.folder_open}/>
    </button>
  </div>
  if @is_listing {
    <ListingDialog subject={:detour} side={side} on.close={@is_listing = false}/>
  }
  if @is_opening {
    <MapFileDialog subject={:detour} side={side} on.close={@is_opening = false}/>
  }
}

view Comparison() {
  live columns = [
    data_table.column("name", "Offer", sortable: false),
    data_table.column("shared", "Shared", sortable: false, width: 68, numeric: true),
    data_table.column("unknown", "Unknown", sortable: false, width: 76, numeric: true),
    data_table.column("risks", "Risks", sortable: false, width: 52, numeric: true),
  ]
  live rows = [row_for_now()] + comparison.compare(desk.study).map(offer => row_for(offer))
  live table = data_table.table(@rows, row => "{row.detour else 0}", @columns, is_paged: false)

  <data_table.Table table={@table} label="Detours" class="offers" cards={false}>
    view cell(row, field) {
      match field {
        "name" => <OfferName row={row}/>
        "shared" => "{figure(row.shared, " m")}"
        "unknown" => "{figure(row.unknown, " m")}"
        else => "{figure(row.risks, "")}"
      }
    }
  </data_table.Table>
}

fn figure(number: Int?, unit: Str) -> Text {
  if number is some(known) { known.with_commas() + unit } else { "–" }
}

fn try_out(detour: Int?) {
  drawing.finish()
  attention.preview(detour)
}

view OfferName(row: Row) {
  <button
    class="plain row-link"
    aria-current={attention.previewed == row.detour}
    on.click={try_out(row.detour)}
  >
    {row.name}
  </button>
  if row.is_best { <span class="badge success">"Best"</span> }
  <small class="terms">{row.terms}</small>
  if not row.is_disclosed { <small class="terms undisclosed">"Path undisclosed"</small> }
}

fn row_for_now() -> Row {
  now = comparison.outcome(desk.study.assess())
  Row {
    detour: none,
    name: "As it is now",
    terms: "No detour",
    is_best: false,
    is_disclosed: true,
    shared: now.shared,
    unknown: now.unknown,
    risks: now.risks,
  }
}

fn row_for(offer: Offer) -> Row {
  (detour, outcome) = (offer.detour, offer.outcome)
  price = detour.price.map(amount => ", {amount.with_commas()}/month") else ""
  Row {
    detour: detour.id,
    name: detour.name,
    terms: if outcome is none {
      "Doesn't join its route"
    } else {
      carrier(desk.study, detour.side) + price
    },
    is_best: offer.is_best,
    is_disclosed: detour.path.is_disclosed(),
    shared: outcome?.shared,
    unknown: outcome?.unknown,
    risks: outcome?.risks,
  }
}
