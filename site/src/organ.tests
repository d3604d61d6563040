import test_tabs { open_tab }
import ./player { Device, open_game, wide }

test "the organ stays off once it has been turned off" with test_tabs {
  tab = open_tab("/")
  tab.click("Turn the sound off")
  tab.reload()
  tab.click("Turn the sound on")
  expect tab.is_visible("Turn the sound off")
}

test "the sound's warning goes once there's room, and the setting is saved again" with test_tabs {
  warning = "The sound’s setting isn’t saved."
  tab = open_game(device: Device { ..wide, is_muted: false, is_storage_full: true })
  tab.click("Turn the sound off")
  expect tab.is_visible(warning)

  tab.set_storage_full(false)
  tab.click("Turn the sound on")
  expect not tab.is_visible(warning)
  tab.click("Turn the sound off")
  tab.reload()
  expect tab.is_visible("Turn the sound on")
}
