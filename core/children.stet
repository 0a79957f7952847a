// The ids of what a folder holds, in the order that they were linked.

// A removed link leaves this in its place, so that the others keep their positions.
pub const gap: u32 = 0

const few_size = 7

type FewCount = u8 where it <= few_size

// Most folders hold only a few things, and those need no list of their own.
pub type Children = few(FewCount, [u32; few_size]) | many(List<u32>)

pub fn Children.new() -> Children { :few(0, [gap; few_size]) }

pub fn Children.ids(self) -> edit [u32] {
  match edit self {
    :few(count, ids) => ids[..count]
    :many(ids) => ids[..]
  }
}

pub fn Children.push(edit self, id: u32) {
  claim @ids() == (old self).ids() + [id]

  match edit self {
    :many(ids) => ids.push(id)
    :few(count, ids) if count < few_size => {
      ids[count] = id
      count += 1
    }
    :few(_, ids) => {
      var more = List<u32>()
      more.reserve(2 * (few_size + 1))
      more.extend(ids)
      more.push(id)
      self = :many(more)
    }
  }
}
