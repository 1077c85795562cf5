// The plan that's being designed.
import storage
import ../rules/presets { Preset }

live saved = storage.slot("plan", Preset.accelerator.plan())

pub live plan = @saved.value
