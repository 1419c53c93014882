test "long times are in minutes" { expect seconds(125500ms) == "2m05s" }
