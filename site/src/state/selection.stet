// The province that's being edited, painted or traded to.
import /site/src/rules/world { Province, ProvinceId }
import ./atlas

var chosen_id: ProvinceId = 1

// If the chosen province has gone, the first one stands in for it.
pub live province: Province? = atlas.world.province(@chosen_id) else atlas.world.provinces.first()

// How often a province has been picked, even if it was selected already.
pub var picks = 0

pub fn select(id: ProvinceId) {
  @chosen_id = id
  @picks += 1
}
