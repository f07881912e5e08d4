// The fields for where a post or a named group is.
import editing { Draft }
import ../../share/units { Position }
import ./layout { Field }

pub view PositionFields(edit position: Draft<Position>) {
  <div class="field-pair">
    <Field label="East of camp (m)" type="number" value={edit @position.east} required/>
    <Field label="North of camp (m)" type="number" value={edit @position.north} required/>
  </div>
}
