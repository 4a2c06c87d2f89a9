// Makes up a script from a seed, for a run that isn't given one. It's a careless operator's
// rollout, with instructions that reach only one node and often race with the canaries' reports.
import random
import ./fleet { Count, canary_name, node_name }

const epoch_count = 3

type Writer { rng: random.Rng, nodes: Count, canaries: Count, text: Text = "", version: Int = 0 }

data Build { name: Text, digest: Text }

pub fn make_script(take rng: random.Rng, nodes: Count, canaries: Count) -> Text {
  var writer = Writer { rng, nodes, canaries }
  var builds: List<Build> = [writer.new_build()]
  writer.add("baseline {builds[0].name} {builds[0].digest}")
  for epoch in 1..=epoch_count {
    // A false start is either withdrawn, or just replaced by the next candidate.
    while writer.rng.chance(0.5) {
      false_start = writer.try_candidate(epoch, upgrade_rate: 0.4)
      if writer.rng.chance(0.7) {
        writer.add("withdraw {false_start.name} at {writer.any_node()}")
      }

      builds.push(false_start)
    }

    builds.push(writer.try_candidate(epoch, upgrade_rate: 0.9))
    for device in 1..=3 {
      writer.wait(20)
      is_outdated = writer.rng.chance(0.2)
      digest = builds[builds.size - if is_outdated { 2 } else { 1 }].digest
      writer.add("report d{device} {digest} epoch {epoch}")
    }
  }

  writer.text
}

fn Writer.try_candidate(edit self, epoch: Int, upgrade_rate: F64) -> Build {
  build = @new_build()
  @add("stage {build.name} {build.digest} epoch {epoch} at {@any_node()}")
  for canary in 0..@canaries {
    if @rng.chance(upgrade_rate) {
      @add("report {canary_name(canary)} {build.digest} epoch {epoch}")
    }
  }

  @wait(20)
  build
}

fn Writer.new_build(edit self) -> Build {
  @version += 1
  Build { name: "v{@version}", digest: @rng.below(1 << 32).hex(8) }
}

fn Writer.any_node(edit self) -> Text { node_name(@rng.below(@nodes)) }

fn Writer.wait(edit self, max_ticks: Size) { @add("wait {@rng.between(0, max_ticks)}") }

fn Writer.add(edit self, line: Str) { @text.add("{line}\n") }
