// The chosen joint: its load against its grip, its bolt, and the beams that it rings.
import fields
import icons { Icon }
import extra/data_table { column }
import ./dial { Dial }
import ./park
import ./presses { Button }
import ./rules/timber { Lumber }
import ./rules/trestle { Trestle }

data BeamRow { id: Size, role: Text, thickness: Int, length: Int, pitch: F64 }
BeamRow is fields.Fields

live trestle = park.coaster.trestle
live lumber = park.coaster.lumber

pub view Inspector() {
  live node = @trestle.nodes[park.chosen]
  live joint = park.coaster.joints[park.chosen]
  live bolt = park.coaster.bolts[park.chosen]

  <section aria-label="Chosen joint">
    <header>
      <h2 class="chosen">"Joint {@node.bent + 1}–{@node.tier}"</h2>
      <p><strong id="joint-slips">{@joint.slips.with_noun("slip", "slips")}</strong></p>
      <Button kind={:hear_it} class="hear" on.press={hear()}>
        <Icon name={icons.ear}/>"Hear it"
      </Button>
    </header>
    <div class="gauge">
      <p>"Load " <strong id="load">{kilonewtons(@joint.load())}</strong></p>
      <div class="bar">
        <div style.width="{(100.0 * min(@joint.load() / @bolt.grip, 1.0)).round()}%"></div>
      </div>
      <p>"Grip " <strong id="grip">{kilonewtons(@bolt.grip)}</strong></p>
    </div>
    <Dial
      label="This bolt"
      unit="tight"
      percent={@bolt.tightness}
      on.turn={park.tighten_chosen(value)}
    />
    <Beams/>
  </section>
}

fn hear() {
  claim park.nudge_chosen.calls.size == 1

  park.nudge_chosen()
}

fn kilonewtons(newtons: F64) -> Text { "{(newtons / 1000.0).to_fixed(2)} kN" }

fn beams_at(trestle: Trestle, lumber: Lumber, joint: Size) -> List<BeamRow> {
  trestle.nodes[joint].beams.map(id => {
    (role, length) = (trestle.beams[id].role, trestle.beams[id].length)
    pitch = lumber.hertz(role.thickness, length)
    BeamRow { id, role: role.label, thickness: role.thickness, length, pitch }
  })
}

fn row_id(row: BeamRow) -> Text { "{row.id}" }

view Beams() {
  live rows = beams_at(@trestle, @lumber, park.chosen)
  live columns = [
    column("role", "Its beams"),
    column("thickness", "Thickness", numeric: true),
    column("length", "Length", numeric: true),
    column("pitch", "Pitch", numeric: true),
  ]
  live table = data_table.table(@rows, row_id, @columns, default_sort: "pitch")

  <data_table.Table
    table={@table}
    label="The beams that this joint rings"
    cards={false}
    class="beams"
  >
    view cell(row, field) {
      match field {
        "thickness" => "{row.thickness} cm"
        "length" => "{(F64(row.length) / 100.0).to_fixed(2)} m"
        "pitch" => "{row.pitch.to_fixed(1)} Hz"
        else => "{row.role}"
      }
    }
  </data_table.Table>
}
