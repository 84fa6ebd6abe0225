import test_tabs { BrowserTab, css }
import ../helpers { open_rocks, preview_table, row_text, test_hill }
import ../rules/series { Series }

with test_tabs

test "a pasted table is previewed, and then adds or replaces rocks" {
  tab = open_rocks(test_hill())
  preview_table(tab, "Sample\tSiO2\tFe2O3\tMgO\tLOI\nb\t51\t10\t4\t1\nD\t60\t5\t2\t1")
  expect tab.texts(css(".preview p")) == [
    "Found 2 rocks.",
    "This replaces your analysis of b.",
    "To finish or check in the grid: b, D.",
    "Fe₂O₃ is converted to FeO.",
    "Not used: LOI.",
  ]
  tab.click("Import")
  expect tab.texts(css(".rocks b")) == ["A", "B", "C", "D"]
  expect row_text(tab, ".rocks", 2).starts_with("B 51.00 9.00 4.00 64.00 ")
}

test "a bad cell or a bad file is explained, and nothing is imported" {
  tab = open_rocks(test_hill())
  preview_table(tab, "Sample,SiO2,MgO\nD,6O,2")
  expect tab.is_visible("SiO2 in D is “6O”, which isn't a number from 0 to 100.")
  expect tab.is_disabled("Import")
  tab.type("Table of analyses", "Sample,SiO2,MgO,MgO\nD,60,2,0.1")
  expect tab.is_visible(
    "D has two figures for MgO. Remove one, or import one block of rocks at a time."
  )
  tab.type("Table of analyses", "Sample,SiO2,MgO\nD,60,2,5")
  expect tab.is_visible("The row that starts with “D” has more cells than there are headings.")
  tab.add_file("lab.xlsx", "application/zip", [80, 75, 255, 254])
  tab.drop_files(css(".drop-zone"), ["lab.xlsx"])
  expect tab.is_visible("That file isn't UTF-8 text. Open it, and paste its cells here.")
  tab.click("Cancel")
  expect tab.is_disabled("Undo")
}

test "a downloaded table brings a removed rock back" {
  tab = open_rocks(test_hill())
  tab.click("Download CSV")
  tab.click("Remove C")
  tab.click("Import a table")
  tab.add_file("rocks.csv", "text/csv", tab.downloads()[0].body)
  tab.drop_files(css(".drop-zone"), ["rocks.csv"])
  tab.click("Import")
  expect row_text(tab, ".rocks", 3)
    == "C 49.80 1.50 17.50 10.00 4.00 13.50 2.50 0.95 0.25 100.00 basalt"
}

test "ditto marks and other quotation marks leave each rock with its own analysis" {
  set_time_limit(120s)
  locality = each("Cliff", `64°58'12"N`, "\"Cliff,\nnorth side\"")
  lines: List<Text> = [
    "Sample\tLocality\tSiO2\tTiO2\tAl2O3\tFeO\tMgO\tCaO\tNa2O\tK2O\tP2O5",
    "A\t{locality}\t48\t1.2\t14\t10.86\t12.28\t10.86\t2\t0.6\t0.2",
    "B\t\"\t50\t1.5\t17.5\t10\t4\t13.5\t2.5\t0.75\t0.25",
    "C\t\"\t55\t1.8\t15\t10\t3.5\t8\t3.5\t1.5\t0.4",
  ]
  tab = open_rocks(Series { name: "Dry Creek" })
  preview_table(tab, lines.join("\n"))
  expect tab.texts(css(".preview p")) == ["Found 3 rocks.", "Not used: Locality."]
  tab.click("Import")
  expect [1, 2, 3].map(row => row_text(tab, ".rocks", row)) == [
    "A 48.00 1.20 14.00 10.86 12.28 10.86 2.00 0.60 0.20 100.00 basalt",
    "B 50.00 1.50 17.50 10.00 4.00 13.50 2.50 0.75 0.25 100.00 basalt",
    "C 55.00 1.80 15.00 10.00 3.50 8.00 3.50 1.50 0.40 98.70 basaltic andesite",
  ]

  preview_table(tab, lines.join("\n").replace("\t", ","))
  expect tab.has_text(css(".preview"), "Look for a stray quotation mark.")
    and tab.is_disabled("Import")
}

test "a row of units and a footnote are skipped, and the rocks are named by their sample numbers" {
  set_time_limit(120s)
  lines: List<Text> = [
    "No,{each("Sample #", "Sample number")},SiO2,TiO2,Al2O3,FeO*,MgO,CaO,Na2O,K2O,P2O5",
    ",,wt%,wt%,wt%,wt%,wt%,wt%,wt%,wt%,wt%",
    "1,A,48,1.2,14,10.86,12.28,10.86,2,0.6,0.2",
    "2,B,50,1.5,17.5,10,4,13.5,2.5,0.75,0.25",
    "* total iron as FeO",
  ]
  tab = open_rocks(Series { name: "Dry Creek" })
  preview_table(tab, lines.join("\n"))
  expect tab.texts(css(".preview p")) == ["Found 2 rocks.", "Skipped 2 rows with no oxide figures."]
  tab.click("Import")
  expect tab.texts(css(".rocks b")) == ["A", "B"]
  expect [1, 2].all(row => row_text(tab, ".rocks", row).ends_with(" 100.00 basalt"))

  preview_table(tab, lines.join("\n").replace("B,50", "B,abc"))
  expect tab.is_visible("SiO2 in B is “abc”, which isn't a number from 0 to 100.")
  expect tab.is_disabled("Import")
}

test "with the rocks in columns, a column of units is skipped" {
  tab = open_rocks(Series { name: "Dry Creek" })
  preview_table(tab, "Sample,Unit,A\nSiO2,wt%,48\nMgO,%,12")
  expect tab.texts(css(".preview p"))[..2]
    == ["Found 1 rock.", "Skipped 1 column with no oxide figures."]
}

test "the first of two headings names the rocks, and Fe₂O₃ beside a blank FeO is all the iron" {
  lines: List<Text> = [
    "Sample number;Sample name;SiO2;TiO2;Al2O3;Fe2O3;FeO;MgO;CaO;Na2O;K2O;P2O5",
    "A;Cliff;48;1,2;14;2;;12,28;10,86;2;0,6;0,2",
    "B;Shore;50;1,5;17,5;2;8,2;4;13,5;2,5;0,75;0,25",
  ]
  tab = open_rocks(Series { name: "Dry Creek" })
  preview_table(tab, lines.join("\n"))
  expect tab.texts(css(".preview p")) == ["Found 2 rocks.", "Fe₂O₃ is converted to FeO."]
  tab.click("Import")
  expect row_text(tab, ".rocks", 1)
    .starts_with("A 48.00 1.20 14.00 1.80 12.28 10.86 2.00 0.60 0.20 90.94 ")
  expect row_text(tab, ".rocks", 2)
    .starts_with("B 50.00 1.50 17.50 10.00 4.00 13.50 2.50 0.75 0.25 100.00 ")
}
