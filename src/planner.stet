// Plans the system calls that rebuild a job from its image.
import ./images { Image }
import ./lineage { ImpossibleFamily }
import ./steps { Step }

// The image has to be consistent.
pub fn plan(image: Image) -> List<Step> fails ImpossibleFamily {
  tree = lineage.plan(image.processes.map(process => process.identity), image.next_pid)
  var all = List<Step>()
  for node in tree.nodes {
    var needs_setsid = node.founds_session
    for at in node.children {
      child = tree.nodes[at]
      if not child.is_early and replace(edit needs_setsid, false) {
        all.push(Step { pid: node.pid, call: :setsid })
      }

      all.push(Step { pid: node.pid, call: :spawn(child.pid, [], child.role) })
    }

    if needs_setsid { all.push(Step { pid: node.pid, call: :setsid }) }
  }

  all + tree.finish
}
