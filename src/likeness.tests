import ./reader

fn is_same(original: [Str], redrawn: [Str]) -> Bool {
  compare(reader.read(original.join("\n")), reader.read(redrawn.join("\n"))) is not none
}

const sample = """
  A [## 7 m ##|  20 m  ]   } 70 m
  B [  5 m  |  ?  |====]   :
  C [ x |xxxx]             }
    <------ 27 m ------>
  """

test "widths, comments and the style of a brace may change" {
  expect is_same(
    [sample],
    [
      `// wider`,
      `A  [#7m#|     20 m    ]  }`,
      `B  [ 5m    |?|========]  :`,
      `                         :`,
      `C  [x|xxxxxxxxx]         } 70m`,
      `   {-27 m-------------}`,
    ],
  )
}

test "nothing else may" {
  (before, after) = each(
    ("A [", "D ["),                       // a name
    ("20 m", "21 m"),                     // a label
    ("20 m", "    "),                     // a label that is lost
    ("====", "xxxx"),                     // a fill
    ("====", "    "),                     // a fill that is lost
    (" m", " g"),                         // the unit
    ("  ?  |====", "     |==?="),         // the question
    ("====]   :", "====]   }"),           // the bars in a total
    ("====] ", "=====]"),                 // edges that no longer line up
    ("5 m  |  ?  ", "5 m    | ? "),       // edges that newly do
    ("27 m ------>", "27 m ->"),          // the end of a brace
    ("------>", "------>\n  <-5 m--->"),  // one more brace
    ("\n  <------ 27 m ------>", ""),     // one fewer
    ("[ x |xxxx]", "[ x |x|xx]"),         // one more part
  )

  expect not is_same([sample], [sample.replace(before, after)])
}

test "totals may change places" {
  original = ["[ 4 ]  } 9  } 9  }", "[  ]   }    }    :", "[    ]           } ?"]
  expect is_same(original, ["[ 4 ]  } ?  } 9  } 9", "[  ]   :    }    }", "[    ] }"])
  expect not is_same(original, ["[ 4 ]  } 9  } ?  } 9", "[  ]   :    }    }", "[    ] }"])
}

test "a total can't trade one bar for its twin" {
  expect not is_same(["[##] } ?", "[##]"], ["[##]", "[##] } ?"])
}

test "edges may be lined up if fills or a repeated label make them meet" {
  expect is_same(["[##| ? ]", "[####]"], ["[##| ? ]", "[##]"])
  expect is_same(["[ 7 | ? ]", "[  7  ]"], ["[ 7 | ? ]", "[ 7 ]"])
}

test "edges may not be lined up if they only meet by arithmetic" {
  expect not is_same(["[ 3 | 4 | ? ]", "[ 7  ]"], ["[ 3 | 4 | ? ]", "[   7   ]"])
}
