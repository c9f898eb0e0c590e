import test_tabs
import ./paint/interior { wallpaper }
import ./playing { open_market, wallpaper_at }
import ./rules/spot { Spot }

with test_tabs

test "the morning's rooms are drawn where they are" {
  tab = open_market()
  expect wallpaper_at(tab, Spot(0, 0, 1)) == wallpaper(:lookout)
  expect wallpaper_at(tab, Spot(1, 1, 1)) == wallpaper(:bedroom)
  expect wallpaper_at(tab, Spot(1, 3, 0)) == wallpaper(:pantry)
}
