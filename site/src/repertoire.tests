test "each encore leads to the next" { expect id_after("encore-41") == "encore-42" }
