// Seedlings that no placed row marks, but that mustn't get the old tree's identity.
import server/scenarios
import ../main { with_tool }
import ../samples { map_of }
import ./runs { printed, run_on, saved_lines, sheets_of }

test "a dead tree keeps its last pods, and the seedling in its gap gets none of them"
    with scenarios {
  with_tool(() => {
    sheets = sheets_of("East", 2019, [
      "A,40,1 B,50,64,dead C,60,1 D,45,1 E,55,1 F,35,",
      "A,41,2 ,,,gap C,61,2 D,46,2 E,56,2 F,36,2",
      "F,37,4 E,57,4 D,47,4 C,62,4 B,4,0 A,42,4",
    ])
    expect printed(run_on(map_of("East", "ABCDEF"), sheets)) == """
      East 2019: top-left-rows-straight, 0 gaps skipped
      East 2020: top-left-rows-straight, 0 gaps skipped
      East 2021: top-right-rows-straight, 0 gaps skipped
      trees: 6 on the map + 1 new = 7
      rows: 18 placed + 0 withheld = 18
      pods: 98 placed + 0 withheld = 98

      """
    expect saved_lines("trees.csv", "r1-p2") == [
      "East-r1-p2,East,1,2,B,map,2000,2019,dead,2019,,64",
      "East-r1-p2-2021,East,1,2,B,filled_gap,2021,2021,standing,,East-r1-p2,0",
    ]
  })
}

test "a seedling that only a held sheet marks doesn't get the map's identity" with scenarios {
  with_tool(() => {
    east = """
      East,2019,1,A,40,11,
      East,2019,2,B,3,0,replanted
      East,2019,3,C,60,13,
      East,2019,4,D,14,14,
      East,2019,5,E,55,15,
      East,2019,5,F,14,16,
      East,2020,1,A,41,21,
      East,2020,2,B,6,0,
      East,2020,3,C,61,23,
      East,2020,4,D,17.0,24,
      East,2020,5,E,56,25,
      East,2020,6,F,17.1,26,

      """
    west = east.replace("East", "West").replace("replanted", "")
    map = (map_of("East", "ABCDEF") + map_of("West", "ABCDEF"))
      .replace("B,2000", "B,2018")
      .replace("D,2000", "D,2015")
      .replace("F,2000", "F,2015")
    expect printed(run_on(map, east + west)) == """
      East 2019: held back, as two rows have the same number
      East 2020: top-left-rows-straight, 0 gaps skipped
      West 2019: held back, as two rows have the same number
      West 2020: top-left-rows-straight, 0 gaps skipped
      trees: 12 on the map + 2 new = 14
      rows: 12 placed + 12 withheld = 24
      pods: 238 placed + 138 withheld = 376

      """
    expect saved_lines("trees.csv", "unconfirmed") == [
      "East-r1-p2-2020,East,1,2,B,unconfirmed,2020,2020,standing,,East-r1-p2,0",
      "East-r1-p4-2020,East,1,4,D,unconfirmed,2020,2020,standing,,East-r1-p4,24",
    ]
  })
}

test "a seedling doesn't inherit the harvests of a tree with no planting year" with scenarios {
  with_tool(() => {
    var sheets = ""
    for year in 2010..2019 { sheets.add("East,{year},1,A,,40,\n") }
    sheets.add("East,2019,1,A,3,0,\nEast,2020,1,A,6,0,\n")
    expect printed(run_on("East,1,1,A,\n", sheets)).ends_with("""
      trees: 1 on the map + 1 new = 2
      rows: 2 placed + 9 withheld = 11
      pods: 0 placed + 360 withheld = 360

      """)
    expect saved_lines("withheld.csv", "unclear_tree").size == 9
    expect saved_lines("trees.csv") == [
      "East-r1-p1,East,1,1,A,map,,,replaced,2019,,0",
      "East-r1-p1-2019,East,1,1,A,thinner_trunk,2019,2020,standing,,East-r1-p1,0",
    ]
  })
}

test "an undated tree's first row sets the least that its girth can be, and no most"
    with scenarios {
  with_tool(() => {
    sheets = """
      East,2010,1,A,,1,
      East,2019,1,A,8.9,2,
      North,2010,1,A,,4,
      North,2019,1,A,9,8,
      South,2018,1,A,,16,
      South,2019,1,A,3,32,
      West,2018,1,A,,64,
      West,2019,1,A,60,128,

      """
    map = "East,1,1,A,\nNorth,1,1,A,\nSouth,1,1,A,\nWest,1,1,A,\n"
    expect printed(run_on(map, sheets)).ends_with("""
      trees: 4 on the map + 1 new = 5
      rows: 7 placed + 1 withheld = 8
      pods: 254 placed + 1 withheld = 255

      """)
  })
}
