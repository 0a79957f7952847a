// How many of a studio's links need a search, however it goes about its work.

import multiparent { FileSystem }
import ./helpers { with_folders }

const orders_of_three = [[0, 1, 2], [0, 2, 1], [1, 0, 2], [1, 2, 0], [2, 0, 1], [2, 1, 0]]

// Makes /cast, /episodes and one more top folder in this order, and five characters of 50 folders.
fn with_cast(third_top: Str, order: [Int]) -> FileSystem {
  tops = ["/cast", "/episodes", third_top]
  var fs = with_folders(order.map(at => tops[at]), blocks: 200_000)
  for character in 0..5 {
    fs.make_folder("/cast/{character}")
    for pose in 0..50 { fs.make_folder("/cast/{character}/{pose}") }
  }

  fs
}

test "few links search when episodes are filed by season" {
  var fs = with_cast("/seasons", each(orders_of_three))
  for episode in 0..1000 {
    fs.make_folder("/episodes/{episode}")
    if episode % 6 == 0 { fs.make_folder("/seasons/{episode / 6}") }
    fs.link("/episodes/{episode}", "/seasons/{episode / 6}/{episode}")
    for character in 0..5 {
      fs.link("/cast/{character}", "/episodes/{episode}/{character}")
    }
  }

  cost = fs.loop_checks()
  expect cost.checks == 6000 and cost.searches <= 1500 and cost.links_followed <= 25_000
}

test "few links search when scenes are moved in from the drafts" {
  var fs = with_cast("/drafts", each(orders_of_three))
  for episode in 0..1000 {
    fs.make_folder("/episodes/{episode}")
    fs.make_folder("/drafts/scene")
    fs.move("/drafts/scene", "/episodes/{episode}/scene")
    for character in 0..5 {
      fs.link("/cast/{character}", "/episodes/{episode}/scene/{character}")
    }
  }

  cost = fs.loop_checks()
  expect cost.checks == 6000 and cost.searches <= 1500 and cost.links_followed <= 25_000
  expect fs.link("/episodes/999", "/cast/3/7/episode") fails :would_loop
}
