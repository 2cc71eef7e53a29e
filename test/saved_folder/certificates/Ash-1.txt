CERTIFICATE OF DESTRUCTION 1

Town:       Ash
Destroyed:  2027-01-07
Method:     Shredded
Witness:    Town clerk

  1. F1 (File F1)
     Series F, on list 1, signed on 2027-01-07.

Certificate 1 ends here, with 1 file.

We certify that the files above were destroyed on that day, by that method.


Witness          ____________________________________  Date ________________


Records officer  ____________________________________  Date ________________
