// The drawing that --svg prints.
import server/scenarios { CommandResult, run_command }
import ../main { refusal, with_tool }
import ../samples { card, large_slant, leg, limb_foot, limb_overview, slanted }

test "a drawing is life-size, and its y runs up if down would mirror the photo" with scenarios {
  femur = "trace femur 1120 1030 1560 985 1990 875 2015 980 1575 1035 1150 1145 1120 1030\n"
  claw = "trace claw 2419 986 2500 900 2600 880 2690 930\n"
  survey = "{limb_overview}{femur}{limb_foot}{claw}"
  with_tool(() => {
    expect run_command("--svg", input: survey) == CommandResult {
      stdout: """
        <svg xmlns="http://www.w3.org/2000/svg" width="219.395mm" height="190.366mm" viewBox="0 0 219.395 190.366" font-family="sans-serif" font-size="3">
        <g id="traces" fill="none" stroke="black" stroke-width="0.25">
        <polyline points="37.437,55.935 62.961,49.439 88.427,37.191 90.592,45.991 64.298,53.460 40.489,64.904 37.437,55.935"><title>femur</title></polyline>
        <polyline points="186.294,52.092 191.101,48.562 195.940,48.319 199.395,51.393"><title>claw</title></polyline>
        </g>
        <g id="bones" stroke="steelblue" stroke-width="0.5">
        <line x1="39.997" y1="60.218" x2="88.026" y2="42.171"/>
        <line x1="88.026" y1="42.171" x2="151.149" y2="74.204"/>
        <line x1="151.149" y1="74.204" x2="186.294" y2="52.092"/>
        </g>
        <g id="points">
        <circle cx="20.000" cy="170.366" r="0.6"/>
        <circle cx="100.000" cy="170.366" r="0.6"/>
        <circle cx="100.000" cy="120.366" r="0.6"/>
        <circle cx="20.000" cy="120.366" r="0.6"/>
        <circle cx="40.000" cy="135.366" r="0.6"/>
        <circle cx="39.997" cy="60.218" r="0.6"/>
        <circle cx="88.026" cy="42.171" r="0.6"/>
        <circle cx="115.030" cy="108.338" r="0.6"/>
        <circle cx="160.153" cy="100.277" r="0.6"/>
        <circle cx="155.236" cy="20.000" r="0.6"/>
        <circle cx="108.092" cy="28.106" r="0.6"/>
        <circle cx="151.149" cy="74.204" r="0.6"/>
        <circle cx="186.294" cy="52.092" r="0.6"/>
        </g>
        <g id="names" text-anchor="middle">
        <text x="20.000" y="170.366" dy="-1.5">card1</text>
        <text x="100.000" y="170.366" dy="-1.5">card2</text>
        <text x="100.000" y="120.366" dy="-1.5">card3</text>
        <text x="20.000" y="120.366" dy="-1.5">card4</text>
        <text x="40.000" y="135.366" dy="-1.5">card-dot</text>
        <text x="39.997" y="60.218" dy="-1.5">hip</text>
        <text x="88.026" y="42.171" dy="-1.5">knee</text>
        <text x="115.030" y="108.338" dy="-1.5">pit</text>
        <text x="160.153" y="100.277" dy="-1.5">crack</text>
        <text x="155.236" y="20.000" dy="-1.5">chip</text>
        <text x="108.092" y="28.106" dy="-1.5">shell</text>
        <text x="151.149" y="74.204" dy="-1.5">ankle</text>
        <text x="186.294" y="52.092" dy="-1.5">toe</text>
        <text x="64.011" y="51.195" dy="-1.5">femur</text>
        <text x="119.587" y="58.188" dy="-1.5">tibia</text>
        <text x="168.722" y="63.148" dy="-1.5">foot</text>
        </g>
        <g id="scale">
        <line x1="20.000" y1="180.366" x2="70.000" y2="180.366" stroke="black" stroke-width="0.5"/>
        <text x="20.000" y="180.366" dy="-1.5">50 mm</text>
        </g>
        </svg>

        """,
    }
  })
}

test "a measured length makes the drawing life-size" with scenarios {
  survey = """
    {card}{large_slant}
    click hip 330 210
    click knee 560 640
    trace rib 300 100 420.5 160 500 901/3
    length a c 12.5 cm
    bone femur hip knee

    """

  with_tool(() => {
    expect run_command("--svg", input: survey) == CommandResult {
      stdout: """
        <svg xmlns="http://www.w3.org/2000/svg" width="128.388mm" height="197.135mm" viewBox="0 0 128.388 197.135" font-family="sans-serif" font-size="3">
        <g id="traces" fill="none" stroke="black" stroke-width="0.25">
        <polyline points="44.552,29.821 55.829,36.836 64.194,57.941"><title>rib</title></polyline>
        </g>
        <g id="bones" stroke="steelblue" stroke-width="0.5">
        <line x1="45.174" y1="43.496" x2="78.926" y2="177.135"/>
        </g>
        <g id="points">
        <circle cx="20.000" cy="20.000" r="0.6"/>
        <circle cx="108.388" cy="20.000" r="0.6"/>
        <circle cx="108.388" cy="108.388" r="0.6"/>
        <circle cx="20.000" cy="108.388" r="0.6"/>
        <circle cx="45.174" cy="43.496" r="0.6"/>
        <circle cx="78.926" cy="177.135" r="0.6"/>
        </g>
        <g id="names" text-anchor="middle">
        <text x="20.000" y="20.000" dy="-1.5">a</text>
        <text x="108.388" y="20.000" dy="-1.5">b</text>
        <text x="108.388" y="108.388" dy="-1.5">c</text>
        <text x="20.000" y="108.388" dy="-1.5">d</text>
        <text x="45.174" y="43.496" dy="-1.5">hip</text>
        <text x="78.926" y="177.135" dy="-1.5">knee</text>
        <text x="62.050" y="110.315" dy="-1.5">femur</text>
        </g>
        <g id="scale">
        <line x1="20.000" y1="187.135" x2="70.000" y2="187.135" stroke="black" stroke-width="0.5"/>
        <text x="20.000" y="187.135" dy="-1.5">5 cm</text>
        </g>
        </svg>

        """,
    }
  })
}

test "with no known length, a drawing is 180 mm long and has a note for a bar" with scenarios {
  survey = """
    {card}{large_slant}
    click hip 330 210
    click knee 560 640
    trace rib -200 100 420 160 500 300
    bone femur hip knee

    """

  with_tool(() => {
    expect run_command("--svg", input: survey) == CommandResult {
      stdout: """
        <svg xmlns="http://www.w3.org/2000/svg" width="169.375mm" height="220.000mm" viewBox="0 0 169.375 220.000" font-family="sans-serif" font-size="3">
        <g id="traces" fill="none" stroke="black" stroke-width="0.25">
        <polyline points="20.000,31.250 89.107,39.286 98.750,63.393"><title>rib</title></polyline>
        </g>
        <g id="bones" stroke="steelblue" stroke-width="0.5">
        <line x1="76.962" y1="46.915" x2="115.625" y2="200.000"/>
        </g>
        <g id="points">
        <circle cx="48.125" cy="20.000" r="0.6"/>
        <circle cx="149.375" cy="20.000" r="0.6"/>
        <circle cx="149.375" cy="121.250" r="0.6"/>
        <circle cx="48.125" cy="121.250" r="0.6"/>
        <circle cx="76.962" cy="46.915" r="0.6"/>
        <circle cx="115.625" cy="200.000" r="0.6"/>
        </g>
        <g id="names" text-anchor="middle">
        <text x="48.125" y="20.000" dy="-1.5">a</text>
        <text x="149.375" y="20.000" dy="-1.5">b</text>
        <text x="149.375" y="121.250" dy="-1.5">c</text>
        <text x="48.125" y="121.250" dy="-1.5">d</text>
        <text x="76.962" y="46.915" dy="-1.5">hip</text>
        <text x="115.625" y="200.000" dy="-1.5">knee</text>
        <text x="96.294" y="123.457" dy="-1.5">femur</text>
        </g>
        <g id="scale">
        <text x="20.000" y="210.000" dy="-1.5">Shape only: no length is known.</text>
        </g>
        </svg>

        """,
    }
  })
}

test "--scale multiplies the size, and a narrow page is widened" with scenarios {
  survey = """
    unit in
    {card}{large_slant}
    click <hip> 130 210
    click knee 560 640
    trace r&d 100 -100 400 -150 700 -60
    bone tib&fib <hip> knee

    """

  with_tool(() => {
    expect run_command("--svg --scale 1/8 --digits 1", input: survey) == CommandResult {
      stdout: """
        <svg xmlns="http://www.w3.org/2000/svg" width="90.0mm" height="100.6mm" viewBox="0 0 90.0 100.6" font-family="sans-serif" font-size="3">
        <g id="traces" fill="none" stroke="black" stroke-width="0.25">
        <polyline points="24.3,21.3 33.1,20.0 41.9,22.3"><title>r&amp;d</title></polyline>
        </g>
        <g id="bones" stroke="steelblue" stroke-width="0.5">
        <line x1="21.0" y1="32.6" x2="41.2" y2="80.6"/>
        </g>
        <g id="points">
        <circle cx="20.0" cy="24.1" r="0.6"/>
        <circle cx="51.8" cy="24.1" r="0.6"/>
        <circle cx="51.8" cy="55.9" r="0.6"/>
        <circle cx="20.0" cy="55.9" r="0.6"/>
        <circle cx="21.0" cy="32.6" r="0.6"/>
        <circle cx="41.2" cy="80.6" r="0.6"/>
        </g>
        <g id="names" text-anchor="middle">
        <text x="20.0" y="24.1" dy="-1.5">a</text>
        <text x="51.8" y="24.1" dy="-1.5">b</text>
        <text x="51.8" y="55.9" dy="-1.5">c</text>
        <text x="20.0" y="55.9" dy="-1.5">d</text>
        <text x="21.0" y="32.6" dy="-1.5">&lt;hip&gt;</text>
        <text x="41.2" y="80.6" dy="-1.5">knee</text>
        <text x="31.1" y="56.6" dy="-1.5">tib&amp;fib</text>
        </g>
        <g id="scale">
        <line x1="20.0" y1="90.6" x2="51.8" y2="90.6" stroke="black" stroke-width="0.5"/>
        <text x="20.0" y="90.6" dy="-1.5">10 in</text>
        </g>
        </svg>

        """,
    }
  })
}

test "--scale has to be above 0, and needs --svg and a known length" with scenarios {
  with_tool(() => {
    for (args, message) in [
      ("--svg --scale 0", "above 0"),
      ("--svg --scale -1/4", "above 0"),
      ("--svg --scale 1/0", "above 0"),
      ("--svg --scale half", "above 0"),
      ("--scale 1", "--scale needs --svg"),
    ] {
      ran = run_command("leg {args}")
      expect ran.exit_code == 2 and ran.stdout == "" and ran.stderr.contains(message)
    }

    for scale in [1, 2] {
      expect run_command("--svg --scale {scale}", input: "{card}{slanted}{leg}")
        == refusal("--scale needs a known length, from unit or length")
    }
  })
}

test "a drawing is refused if the report is, or for its unit, or with --exact" with scenarios {
  with_tool(() => {
    in_cubits = "unit cubits\n{card}{slanted}"
    expect run_command("", input: in_cubits).exit_code == 0
    expect run_command("--svg", input: in_cubits)
      == refusal("line 1: to draw, the unit has to be mm, cm, m or in, and not cubits")
    for text in [
      in_cubits.replace("75 50", "50 0"),
      "{card}{slanted}click e 0 100\nlength a e 1 ft",
    ] {
      refused = run_command("", input: text)
      expect refused.exit_code == 2 and run_command("--svg", input: text) == refused
    }

    ran = run_command("leg --svg --exact")
    expect ran.exit_code == 2 and ran.stdout == "" and ran.stderr.contains("with --exact")
  })
}
