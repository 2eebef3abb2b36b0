import ./merge { Merged }
import ./samples { matched }

// Returns the ids of those whom their rows are taken for, or "new" if the merge isn't a repeat.
fn taken_for(ours: Str, theirs: Str) -> Text {
  matching = matched("f,Elias,,\nm,Nadia,,\n{ours}", theirs)
  earlier = added_before(matching, Merged.of(matching, :ours).records) else return "new"
  earlier.map(person => matching.ids[person]).join(" ")
}

test taken_for {
  "1,Omar,f,m", ",Omar,f,m"                                     => "1"
  "2,Omar,,\n1,Omar,,", ",Omar,,\n,Omar,,"                      => "1 2"
  "08,,,\n10,Rima,f,\n9,Omar,08,", ",Omar,08,\n08,,,\n,Rima,f," => "9 10"
  "1,Omar,,\nx,Ali,f,\ny,,,", ",Omar,,\nx,Ali,y,"               => "1"

  // These rows wouldn't have given that name, those parents or that order.
  "1,Omar,f,m", ",OMAR,f,m"                                     => "new"
  "1,Omar,f,m", ",Omar,f,"                                      => "new"
  "1,Omar,,\n2,Rima,,", ",Rima,,\n,Omar,,"                      => "new"

  // Nor would they have got those numbers.
  "x,Omar,f,m", ",Omar,f,m"                                     => "new"
  "2,Omar,f,m", ",Omar,f,m"                                     => "new"
  "01,Omar,f,m", ",Omar,f,m"                                    => "new"
  "01,,,\n1,Omar,f,m", ",Omar,f,m"                              => "new"
  "1,Omar,f,m\n2,Rima,,", ",Omar,f,m"                           => "new"

  // The table has something that ours lacks.
  "1,Omar,,", ",Omar,,\n,Omar,,"                                => "new"
  "1,Omar,,", ",Omar,,\nx,Rima,,"                               => "new"
  "1,Omar,,\nx,,,", ",Omar,,\nx,Rima,,"                         => "new"
  "1,Omar,,\nx,,,", ",Omar,,\nx,,f,"                            => "new"

  // Someone knew him by his id.
  "1,Omar,,\nx,,1,", ",Omar,,"                                  => "new"
  "1,Omar,,", ",Omar,,\n1,Omar,,"                               => "new"
  "1,Omar,,\nx,,f,", ",Omar,,\nx,,1,"                           => "new"
}
