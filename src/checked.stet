// Remembers how each finished file looked when it last had the right checksum. Without it, every
// fetch would read the whole file. It needs no limit, as it has one entry at most for each saved
// revision, and those are all in memory already.
import io
import ./spread { Manifest }

pub shared port Checked = Files { has, add }

pub type Files { stats: Map<Manifest, io.Stat> = Map() }

fn Files.has(self, manifest: Manifest, stat: io.Stat) -> Bool { @stats.get(manifest) == stat }

fn Files.add(edit self, manifest: Manifest, stat: io.Stat) { @stats[manifest] = stat }

default Checked = Files {}
