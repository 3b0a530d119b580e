// The design that is open, and the pattern that is worked out from it.
import storage
import ../rules/dye { Dye }
import ../rules/pattern { Pattern }
import ../rules/samples { Sample }
import ../rules/design { from_json }

live saved = storage.slot("design", Sample.fish.design(), from_text: from_json)

pub live design = @saved.value
pub live dyes: List<Dye> = @design.dyes()
pub live pattern = Pattern(@design)
