import ../rules/sample

test "the spreadsheet has each stretch, and what's still held" {
  rows = csv.rows(write(sample.inspection()), ',').map(row => row.join(","))
  expect rows.size == 8
  expect rows[4]
    == "4,Routine,44+00,46+45,3800,4045,215,#6 Shallow slough; #7 Open crack; #8 Small holes,"
  expect rows[5]
    == "5,Urgent,55+40,60+65,4940,5065,105,#9 Open crack; #10 Large or active den,Through opening: #9 and #10"
  expect rows[7]
    == "Held,Routine,,,,,,#5 Clear seepage,Station 33+10 occurs in 2 places. It could be Emergency."
}
