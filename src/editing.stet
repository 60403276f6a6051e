// Makes a plan's edits in the scripts.
import ./draft { Plan }
import ./flow { Flow }
import ./patch { Edit }
import ./steps { Python, Script }

pub fn edited_scripts(flow: Flow, planned: Plan) -> List<Script> {
  var scripts = List<Script>()
  for number, script in flow.scripts {
    scripts.push(edited(script, edits_in(flow, number, planned)))
  }

  scripts
}

pub fn edits_in(flow: Flow, script: Size, planned: Plan) -> List<Edit> {
  // Each edit that a use asked for is made in its own script.
  claim every wish in planned.asked {
    if flow.script_of(wish.site) == script {
      every each in wish.edits { result.has(each) }
    }
  }

  // Each edit is for a site whose uses all asked for it.
  claim every each in result {
    any wish in planned.asked {
      flow.script_of(wish.site) == script
        and wish.edits.has(each)
        and every other in planned.asked { other.site != wish.site or other.edits == wish.edits }
    }
  }

  var edits = List<Edit>()
  for at, change in planned.changes {
    invariant every done in planned.changes[..at] {
      if flow.script_of(done.site) == script {
        every each in done.edits { edits.has(each) }
      }
    }

    invariant every each in edits {
      any done in planned.changes { flow.script_of(done.site) == script and done.edits.has(each) }
    }

    if flow.script_of(change.site) == script { edits.extend(change.edits) }
  }

  edits.sorted_by(each => each.span.start)
}

fn edited(script: Script, edits: [Edit]) -> Script {
  claim result.name == script.name and result.source == patch.patched(script.source, edits)

  source = patch.apply(script.source, edits)
  if not edits.is_empty() and Python.check(source) is not none {
    panic("an edit leaves a script as valid Python")
  }

  Script { name: script.name, source }
}
