// Follows the example in README.md, press by press.
import test_tabs { css, open_tab }
import server/scenarios
import ./account { sign_in_by_form }
import ./main { play }

test "README.md's first boundary comes out as it says" with scenarios, test_tabs {
  set_time_limit(2m)
  play(() => {
    tab = open_tab("/")
    sign_in_by_form(tab, "admin", "a-password")
    tab.click("Villages")
    for village in ["Au", "Ried"] {
      tab.type("New village", village)
      tab.click("Add village")
    }

    tab.click("Meanings")
    tab.click("Add a meaning")
    tab.type(css("dialog input[autofocus]"), "butter")
    tab.click("Save")

    tab.click("Fieldwork")
    for (village, spelling) in [("Au", "Anke"), ("Ried", "Putter")] {
      tab.click("Record butter in {village}")
      tab.type("Spelling, as you heard it", spelling)
      tab.click("Save")
    }

    tab.click("Valley")
    expect tab.is_visible("There's nothing to compare yet")

    tab.click("Grouping")
    tab.click("Begin with “butter”")
    for spelling in ["Anke", "Putter"] {
      tab.click("Group {spelling}")
      tab.click("A word of its own")
    }

    tab.click("Valley")
    expect tab.is_visible("The words change most between Au and Ried")
    expect tab.texts(css(".figure")) == ["1 of 1"]
    tab.click("Au and Ried: 1 of 1 differ")
    expect tab.texts(css("thead th")) == ["Meaning", "Au", "Ried", "Why"]
    expect tab.texts(css("tbody tr > *"))
      == ["butter", "Anke", "Putter", "Anke gives way to Putter"]

    tab.click("Grouping")
    tab.click("Group butter")
    tab.click("Group Putter")
    tab.click("Same word as Anke")
    tab.click("Valley")
    expect tab.texts(css(".figure")) == ["0 of 1"]
  })
}
