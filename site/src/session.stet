// The estate that's open. It's kept in the browser, so it outlasts a reload.
import json { Json }
import storage
import ./rules/codes { Code }
import ./rules/estate { Estate, Value }

data Desk { open: Estate? = none }
Desk is Json

live desk = storage.slot("desk", Desk {})

pub live open_estate = @desk.value.open

pub fn open(take estate: Estate) { save(estate) }

pub fn set_code(code: Code) { change(estate => estate.code = code) }

fn change(make_change: fn(edit Estate)) {
  var estate = @open_estate else return
  make_change(edit estate)
  save(estate)
}

fn save(take estate: Estate?) { @desk.set(Desk { open: estate }) }
