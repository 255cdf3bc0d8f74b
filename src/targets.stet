// The files to examine. There may be very many, so each is packed into a few bytes and its name.
import ./dictated { Extent, Kind, Settings, Syntax, Width }
import ./endings { Ending }
import ./packing

pub data Target { name: Str, size: Size, settings: Settings }

// Files of one folder, which are reported one after another.
pub type Group {
  pub readonly top: Size,     // which path on the command line led here
  pub readonly folder: Text,  // the way from there
  pub readonly weight: Int = 0,
  packed: List<u8> = [],
}

// A weight is the time that something takes to examine, as that of so many bytes.
const weight_of_opening = 8192

pub fn Group.new(top: Size, folder: Str) -> Group { Group { top, folder } }

pub fn Group.push(edit self, target: Target) {
  Target { name, size, settings } = target
  @weight += weight_of_opening + size
  packing.put_text(edit @packed, name)
  packing.put_number(edit @packed, size)
  packing.put_number(edit @packed, pack(settings))
}

// Returns a copy that has no spare room, and leaves this group empty.
pub fn Group.drain(edit self) -> Group {
  group = Group { top: @top, folder: @folder, weight: @weight, packed: copy @packed[..] }
  @weight = 0
  @packed.clear()
  group
}

pub fn Group.targets(self) -> List<Target> {
  var targets = List<Target>(), at = 0
  while at < @packed.size {
    name = packing.read_text(@packed, edit at)
    size = packing.read_number(@packed, edit at)
    targets.push(Target { name, size, settings: unpack(packing.read_number(@packed, edit at)) })
  }

  targets
}

// A none is packed as 0, so settings that give no width, syntax or final newline take one byte.
fn pack(settings: Settings) -> Size {
  ending = settings.ending.map(ending => Int(ending) + 1) else 0
  kind = settings.kind.map(kind => Int(kind) + 1) else 0
  flags = Int(settings.trims) | (Int(settings.wants_final_newline) << 1)
  choices = Int(settings.extent) | (ending << 2) | (kind << 4) | (flags << 6)
  strings = settings.strings.map(syntax => Int(syntax) + 1) else 0
  choices | (strings << 8) | ((settings.step else 0) << 11) | ((settings.tab_width else 0) << 19)
}

fn unpack(bits: Size) -> Settings {
  Settings {
    extent: Extent.all[bits & 3],
    ending: Ending.all.get(((bits >> 2) & 3) - 1),
    kind: Kind.all.get(((bits >> 4) & 3) - 1),
    trims: (bits >> 6) & 1 == 1,
    wants_final_newline: (bits >> 7) & 1 == 1,
    strings: Syntax.all.get(((bits >> 8) & 7) - 1),
    step: Width.of((bits >> 11) & 255),
    tab_width: Width.of(bits >> 19),
  }
}

test "a group gives back its targets" (files: List<(Text, u32, Settings)>) {
  targets = files.map(((name, size, settings)) => Target { name, size, settings })

  var group = Group(0, "")
  for target in targets { group.push(target) }
  expect group.drain().targets() == targets
  expect group.targets() == []
}
