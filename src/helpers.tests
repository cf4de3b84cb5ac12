import json { Tree }
import ./selector { Selector }

pub fn tree(text: Str) -> Tree {
  Tree.read_json(text) else panic("the test's JSON is invalid")
}

// Makes a selector from its steps, where "*" stands for each item.
pub fn steps(names: [Str]) -> Selector {
  Selector { steps: names.map(name => if name == "*" { :each_item } else { :field(name) }) }
}
