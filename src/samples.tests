// A table of patients, for the tests of other modules.
import json
import ./columns { Definition }

pub const patients_json = """
  \{"columns":[\{"type":"integer","name":"age","min":0,"max":120},
  \{"type":"category","name":"region","values":["north","south","east","west"]},
  \{"type":"boolean","name":"smoker"}],"epsilon":0.100}
  """.replace("\n", "")

pub fn patients() -> Definition {
  json.try_decode<Definition>(patients_json) else panic("the sample is valid")
}
