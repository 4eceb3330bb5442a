// The ids that a space hands out, and the traits that let a call take either of two kinds.
// mapspace.stet gives users the ids and the traits by aliases. The other types here stay private.

pub type ArrayId { internal index: Size }
pub type DeviceId { internal index: Size }

// A serial number is never used twice in one space, and later windows have higher ones.
pub type WindowId { internal serial: Int, internal group: GroupKey }
pub type GroupKey { internal serial: Int }

// A key that may be handed out. Serial 0 is the whole space's, which no caller may name as a group,
// even by an id that a test has generated.
pub type GroupId { internal key: GroupKey } where key.serial != 0

pub ArrayId is Equal
pub DeviceId is Equal
pub WindowId is Equal
pub GroupKey is Equal
pub GroupId is Equal

// What a window shows part of.
pub type Source = array(ArrayId) | device(DeviceId)

pub type Member = window(WindowId) | group(GroupKey)

// The id of a window or of a group. The remappings' claims call `member` just as their code does,
// so it needs claims of its own.
pub trait Mapping { member(self) -> Member }

pub WindowId is Mapping {
  fn member(self) -> Member {
    claim result == :window(self)

    :window(self)
  }
}

pub GroupId is Mapping {
  fn member(self) -> Member {
    claim result == :group(@key)

    :group(@key)
  }
}

// The id of an array or of a device. As with `member`, the claims call `source` just as the code
// does.
pub trait Bank { source(self) -> Source }

pub ArrayId is Bank {
  fn source(self) -> Source {
    claim result == :array(self)

    :array(self)
  }
}

pub DeviceId is Bank {
  fn source(self) -> Source {
    claim result == :device(self)

    :device(self)
  }
}
