import codec
import test_tabs { becomes_true, css, open_tab }
import ./helpers { open_part, sleep_through, stored_page, top_spots }

with test_tabs

test "the preview follows the profile, which is saved" {
  tab = open_tab("/")
  open_part(tab, "Profile")
  tab.type("Name", "Sam")
  tab.type("One line about you", "Bikes, mostly.")
  tab.type("Emoji", "🚴‍♀️ and more")
  tab.click("Midnight")
  tab.reload()
  expect tab.texts(css(".masthead > *")) == ["🚴‍♀️", "Sam", "Bikes, mostly."]
  expect tab.count(css(".followers.theme-midnight")) == 1
}

test "all the typing in one field is one step for Undo" {
  tab = open_tab("/")
  open_part(tab, "Profile")
  tab.type("Name", "Sam")
  tab.type("One line about you", "Bikes")
  tab.click("Undo")
  expect tab.texts(css(".maker, .masthead p")) == ["Sam", "Sixty-second dinners on two burners."]
  tab.click("Undo")
  expect tab.value("Name") == "Noor’s Tiny Kitchen" and tab.is_disabled("Undo")
}

test "an emoji that takes several keys is tidied once it's finished, and is one step for Undo" {
  tab = open_tab("/")
  open_part(tab, "Profile")
  tab.type("Emoji", "🍜🚴‍♀️ and more")
  expect tab.value("Emoji") == "🍜🚴‍♀️ and more" and tab.texts(css(".portrait")) == ["🚴‍♀️"]
  tab.press("enter")
  expect tab.value("Emoji") == "🚴‍♀️"
  tab.type("Emoji", "🍲")
  tab.click("Undo")
  expect tab.value("Emoji") == "🚴‍♀️"
  tab.click("Undo")
  expect tab.value("Emoji") == "🍜" and tab.is_disabled("Undo")
}

test "typing is a step for Undo of its own, whatever it's typed over" {
  (before, after) = each(("S", "Sam"), ("Sam", "S"), ("Jo", "Sam"))
  tab = open_tab("/")
  open_part(tab, "Profile")
  tab.type("Name", before)
  tab.click("Midnight")
  tab.type("Name", after)
  tab.click("Undo")
  expect tab.value("Name") == before and tab.count(css(".followers.theme-midnight")) == 1
}

test "with fewer top spots, the rest are listed below in page order" {
  tab = open_tab("/")
  open_part(tab, "Profile")
  tab.click("1 top spot")
  expect top_spots(tab) == ["My cookbook is coming"] and tab.count(css(".holder")) == 1
  expect tab.texts(css(".more-links strong"))
    == ["Midnight chili noodles", "20% off my skillet", "Recipes by email", "What’s in my kitchen"]
}

// A red dot, as a GIF.
const picture = "R0lGODlhAQABAIAAAP8AAAAAACH5BAAAAAAALAAAAAABAAEAAAICRAEAOw=="

test "a photo takes the emoji's place, in the preview and in the export" {
  tab = open_tab("/")
  open_part(tab, "Profile")
  tab.add_file("me.gif", "image/gif", codec.from_base64(picture) else panic("it's base64"))
  tab.type("Choose a photo", "me.gif")
  expect becomes_true(10s, () => tab.is_visible("Frame your photo"))
  tab.click("Use this photo")
  expect becomes_true(10s, () => tab.is_visible(css("img.portrait")))
  tab.click("Export")
  tab.click("Download index.html")
  expect tab.downloads()[0].text().contains("src='data:image/jpeg;base64,/9j/")
  tab.click("Remove the photo")
  expect tab.texts(css(".portrait")) == ["🍜"]
}

test "a file that isn't a picture is turned down" {
  tab = open_tab("/")
  open_part(tab, "Profile")
  tab.add_file("me.png", "image/png", "not a picture")
  tab.type("Choose a photo", "me.png")
  expect becomes_true(
    10s,
    () => tab.is_visible("That file isn’t a picture that this browser can read."),
  )
  expect tab.is_disabled("Undo")
}

test "choosing colors doesn't erase a name that this tab slept through" {
  tab = open_tab("/")
  open_part(tab, "Profile")
  tab.click("Matcha")
  sleep_through(tab, stored_page(tab).replace("Tiny", "Huge"))
  tab.click("Midnight")
  expect tab.value("Name") == "Noor’s Huge Kitchen"
}

test "what's typed in any field outlasts a reload, while the cursor is still in it" {
  labels = ["Name", "One line about you", "Emoji"]
  tab = open_tab("/")
  open_part(tab, "Profile")

  // A field that's added to the form has to be added above too.
  expect tab.count(css(".profile :is(input:not([type=file]), select, textarea)")) == labels.size
  for label in labels {
    tab.type(label, "🍲")
    tab.reload()
    open_part(tab, "Profile")
    expect tab.value(label) == "🍲"
  }
}
