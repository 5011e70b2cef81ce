2027-03-29                # Easter week
2027-07-05 to 2027-08-13  # summer recess
