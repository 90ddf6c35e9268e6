// The rows that `split` prints.
import server/scenarios { run_command }
import ./helpers { example, printed, run_on, with_tool }

test "split prints the example's credits" with scenarios {
  expected = """
    customer,order,visited,channel,campaign,credit
    ann,A1,2026-03-01T09:00:00Z,search,shoes,50.00
    ann,A1,2026-03-03T18:00:00Z,email,newsletter,50.00
    bob,B1,2026-03-02T08:00:00Z,social,spring,20.00
    bob,B1,2026-03-03T08:00:00Z,search,shoes,10.00
    bob,B1,2026-03-04T08:00:00Z,email,newsletter,19.99
    cho,C1,2026-03-05T12:00:00Z,affiliate,coupons,40.00
    cho,C1,2026-03-06T12:00:00Z,search,shoes,40.00
    dev,D1,2026-03-07T10:00:00Z,social,spring,60.00
    dev,D1,2026-03-08T20:00:00Z,display,banners,60.00
    eve,E1,2026-03-08T07:00:00Z,email,newsletter,100.00
    eve,E1,2026-03-10T07:00:00Z,search,shoes,100.00
    fay,F1,2026-03-11T15:00:00Z,social,spring,60.00
    "fay","F2","","","(unattributed)","25.00"
    gus,G1,2026-03-12T11:00:00Z,email,newsletter,75.00
    gus,G1,2026-03-13T11:00:00Z,search,shoes,75.00
    "hal","H1","2026-03-15T16:00:00Z","direct","(direct)","30.00"
    """
  with_tool(() => {
    expect run_command("split example.csv") == printed(expected)
    expect run_command("split -", input: example) == printed(expected)
  })
}

test "a visit that's a nanosecond after the purchase earns nothing" with scenarios {
  rows = """
    ann,2026-03-01T09:00:00.000001100Z,,,A,1
    ann,2026-03-01T09:00:00.000001100Z,search,tied,,
    ann,2026-03-01T09:00:00.000001101Z,search,late,,
    """
  expected = """
    customer,order,visited,channel,campaign,credit
    ann,A,2026-03-01T09:00:00.0000011Z,search,tied,1.00
    """
  expect run_on("split -", rows) == printed(expected)
  expect run_on("compare -", rows).stdout
    .starts_with("1 order, worth 1.00. The old routine accounts for 1.00.")
}

test "orders at one moment share the same visits, and use them up for a later one" with scenarios {
  rows = """
    ann,2026-03-01T10:00:00Z,email,spring,,
    ann,2026-03-01T10:00:00Z,search,spring,,
    ann,2026-03-01T10:00:00Z,display,banners,,
    ann,2026-03-01T10:00:00Z,,,A2,0.04
    ann,2026-03-01T10:00:00Z,,,A1,100.01
    ann,2026-03-01T11:00:00Z,,,A3,5.00
    """
  expected = """
    customer,order,visited,channel,campaign,credit
    ann,A1,2026-03-01T10:00:00Z,display,banners,40.01
    ann,A1,2026-03-01T10:00:00Z,search,spring,20.00
    ann,A1,2026-03-01T10:00:00Z,email,spring,40.00
    ann,A2,2026-03-01T10:00:00Z,display,banners,0.02
    ann,A2,2026-03-01T10:00:00Z,search,spring,0.01
    ann,A2,2026-03-01T10:00:00Z,email,spring,0.01
    "ann","A3","","","(unattributed)","5.00"
    """
  expect run_on("split -", rows) == printed(expected)
}

test "a row is all in quotes if a cell starts with punctuation or has a semicolon" with scenarios {
  rows = """
    ann,2026-03-01T09:00:00Z,search,=1+1,,
    ann,2026-03-01T09:10:00Z,search,"spring, part 2",,
    ann,2026-03-01T09:20:00Z,search,plain sale,,
    ann,2026-03-01T09:30:00Z,search,shoes;+running,,
    ann,2026-03-01T10:00:00Z,,,A1,100.00
    bob,2026-03-01T09:00:00Z,direct,,,
    bob,2026-03-01T10:00:00Z,,,B1,5
    """
  expected = """
    customer,order,visited,channel,campaign,credit
    "ann","A1","2026-03-01T09:00:00Z","search","'=1+1","40.00"
    ann,A1,2026-03-01T09:10:00Z,search,"spring, part 2",10.00
    ann,A1,2026-03-01T09:20:00Z,search,plain sale,10.00
    "ann","A1","2026-03-01T09:30:00Z","search","shoes;'+running","40.00"
    "bob","B1","2026-03-01T09:00:00Z","direct","(direct)","5.00"
    """
  expect run_on("split -", rows) == printed(expected)
}
