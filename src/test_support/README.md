# What the tests share

No file here holds a test. Their names end in .tests only so that they're left out of the program.

Five of them work together to check the program on random pieces. They share no code with it, and mustn't, or one slip would change both.

| File | Its part |
|-|-|
| sketch | It makes up a small, crowded piece, as plain boxes and joints. |
| writer | It writes a sketch as a drawing, for the program to read. |
| model | It works out from the sketch, a cube at a time, what wood should be left or why the piece can't be made. |
| workshop | It reads the sheets that the program printed, and carves each panel from cubes. |
| sorter | It reads the plain sheets, and writes what `--batch` should print. |

random_pieces.tests gives the writer's drawing to the program. It then compares the workshop's panels with the model's, and the `--batch` sheets with the sorter's. typos.tests mistypes the writer's drawings, and building_from_sheets.tests hands the workshop some scenes of its own.

Of the other files, helpers runs a drawing through the program and returns its piece, its plan, its sheets or its errors. samples has the drawings that several files use, and small_cuts has random cuts for the tests of carving.
