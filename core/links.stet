// What the claims mean by a link, and by one thing being inside another. None of this is compiled,
// and it knows nothing of ranks or searches.

import ./children { gap }
import ./order { are_distinct }

// The ids that each id holds, with a `gap` for each link that has been removed.
pub type Links = List<List<u32>>

spec data Path { ids: List<u32> }

pub spec fn has_link(links: Links, parent: u32, child: u32) -> Bool {
  parent < links.size and child != gap and links[parent].has(child)
}

pub spec fn times_held(links: Links, parent: u32, id: u32) -> Int {
  if parent < links.size { links[parent].count_of(id) } else { 0 }
}

// How many names a thing has, in all the folders.
pub spec fn name_count(links: Links, id: u32) -> Int {
  links.sum(children => children.count_of(id))
}

// Whether `inner` is `outer`, or some links lead down to it from there.
pub spec fn is_inside(links: Links, inner: u32, outer: u32) -> Bool {
  opaque
  any path: Path { leads(links, path, outer, inner) }
}

spec fn leads(links: Links, path: Path, first: u32, last: u32) -> Bool {
  path.ids.size > 0
    and path.ids[0] == first
    and path.ids[path.ids.size - 1] == last
    and every i in 1..path.ids.size { has_link(links, path.ids[i - 1], path.ids[i]) }
}

pub spec fn grown_to(links: Links, count: Int) -> Links {
  claim result.size == max(count, links.size) and links.is_prefix_of(result)
  claim every id in links.size..count { result[id].size == 0 }

  links + range_list(links.size, max(count, links.size)).map(_ => [])
}

// Whether every link is one of `more`'s too.
pub spec fn are_among(links: Links, more: Links) -> Bool {
  every parent: u32 {
    every child: u32 {
      if has_link(links, parent, child) { has_link(more, parent, child) }
    }
  }
}

pub proof fn names_are_links(links: Links, id: u32) {
  require links.size <= 1 << 32, id != gap
  claim name_count(links, id) >= 0
  claim every parent: u32 {
    if has_link(links, parent, id) { name_count(links, id) > 0 }
  }

  claim if name_count(links, id) > 0 {
    any parent: u32 { has_link(links, parent, id) }
  }
}

// Some folders have all of a thing's names between them exactly when it has no other parent.
pub proof fn hold_every_name(links: Links, folders: [u32], id: u32) {
  require links.size <= 1 << 32, id != gap, are_distinct(folders)
  decreases folders.size
  claim folders.sum(parent => times_held(links, parent, id)) <= name_count(links, id)
  claim (folders.sum(parent => times_held(links, parent, id)) == name_count(links, id))
    == every parent: u32 {
      if has_link(links, parent, id) { folders.has(parent) }
    }

  if folders.last() is some(last) {
    others = folders[..folders.size - 1]
    rest = if last < links.size { links.with_item_at(last, []) } else { links }
    hold_every_name(rest, others, id)
  }
}

pub proof fn is_inside_itself(links: Links, id: u32) {
  claim is_inside(links, id, id)

  path_shows(links, Path { ids: [id] }, id, id)
}

pub proof fn link_is_inside(links: Links, parent: u32, child: u32) {
  require has_link(links, parent, child)
  claim is_inside(links, child, parent)

  path_shows(links, Path { ids: [parent, child] }, parent, child)
}

pub proof fn inside_is_transitive(links: Links, inner: u32, middle: u32, outer: u32) {
  require is_inside(links, inner, middle), is_inside(links, middle, outer)
  claim is_inside(links, inner, outer)

  prove every upper: Path {
    every lower: Path {
      if leads(links, upper, outer, middle) and leads(links, lower, middle, inner) {
        is_inside(links, inner, outer)
      }
    }
  } by {
    paths_join(links, upper, lower, outer, middle, inner)
  }
}

// What's true of a thing, and is passed down by every link, is true of all that's inside it.
pub proof fn is_passed_down(links: Links, inner: u32, outer: u32, test: fn(u32) -> Bool) {
  require test(outer)
  require every parent: u32 {
    every child: u32 {
      if test(parent) and has_link(links, parent, child) { test(child) }
    }
  }

  claim if is_inside(links, inner, outer) { test(inner) }

  prove every path: Path {
    if leads(links, path, outer, inner) { test(inner) }
  } by {
    prove every i in 0..path.ids.size { test(path.ids[i]) }
  }
}

// What's inside a thing is that thing, or is inside one of its children.
pub proof fn is_inside_a_child(links: Links, inner: u32, outer: u32) {
  claim is_inside(links, inner, outer)
    == (inner == outer or any child: u32 {
      has_link(links, outer, child) and is_inside(links, inner, child)
    })

  is_inside_itself(links, outer)
  prove every child: u32 {
    if has_link(links, outer, child) and is_inside(links, inner, child) {
      is_inside(links, inner, outer)
    }
  } by {
    link_is_inside(links, outer, child)
    inside_is_transitive(links, inner, child, outer)
  }

  prove every path: Path {
    if leads(links, path, outer, inner) and inner != outer {
      has_link(links, outer, path.ids[1]) and is_inside(links, inner, path.ids[1])
    }
  } by {
    path_shows(links, Path { ids: path.ids[1..] }, path.ids[1], inner)
  }
}

// What's inside a thing is that thing, or has a parent that's inside it.
pub proof fn has_a_parent_inside(links: Links, inner: u32, outer: u32) {
  claim is_inside(links, inner, outer)
    == (inner == outer or any parent: u32 {
      has_link(links, parent, inner) and is_inside(links, parent, outer)
    })

  is_inside_itself(links, outer)
  prove every parent: u32 {
    if has_link(links, parent, inner) and is_inside(links, parent, outer) {
      is_inside(links, inner, outer)
    }
  } by {
    link_is_inside(links, parent, inner)
    inside_is_transitive(links, inner, parent, outer)
  }

  prove every path: Path {
    if leads(links, path, outer, inner) and inner != outer {
      has_link(links, path.ids[path.ids.size - 2], inner)
        and is_inside(links, path.ids[path.ids.size - 2], outer)
    }
  } by {
    path_shows(
      links,
      Path { ids: path.ids[..path.ids.size - 1] },
      outer,
      path.ids[path.ids.size - 2],
    )
  }
}

proof fn path_shows(links: Links, path: Path, outer: u32, inner: u32) {
  require leads(links, path, outer, inner)
  claim is_inside(links, inner, outer)
}

proof fn paths_join(links: Links, upper: Path, lower: Path, outer: u32, middle: u32, inner: u32) {
  claim if leads(links, upper, outer, middle) and leads(links, lower, middle, inner) {
    is_inside(links, inner, outer)
  }

  if leads(links, upper, outer, middle) and leads(links, lower, middle, inner) {
    path_shows(links, Path { ids: upper.ids + lower.ids[1..] }, outer, inner)
  }
}
