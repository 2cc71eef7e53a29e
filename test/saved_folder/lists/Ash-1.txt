RECORDS DESTRUCTION LIST 1

Town:      Ash
Prepared:  2027-01-07

  1. F1 (File F1)
     Due since 2008-01-02. Approved on 2027-01-07.
     Kept through 2008-01-01: F: 7 years after closing (2001-01-01)

  2. F2 (File F2)
     Due since 2009-01-02. Approved on 2027-01-07.
     Kept through 2009-01-01: F: 7 years after closing (2002-01-01)

  3. F3 (File F3)
     Due since 2010-01-02. Approved on 2027-01-07.
     Kept through 2010-01-01: F: 7 years after closing (2003-01-01)

List 1 ends here, with 3 files.

The town may cross files out and sign for the rest. Any file that a
crossed-out one needs has to stay too.

On behalf of Ash, I authorize the destruction of the files above that aren't
crossed out.


For the town     ____________________________________  Date ________________


Records officer  ____________________________________  Date ________________
