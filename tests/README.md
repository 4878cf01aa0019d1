# Finding a test

| Where | What's there | Run by |
|-|-|-|
| tests/ | Tests of the public calls, with a file for each topic | `stet test` |
| Beside the code, as in search/planning.tests | Tests that need that code's private names, such as those that lower the search's limit | `stet test` |
| test/ | Scripts that give a built program its largest inputs. Stet runs every program in a folder of this name, as a development build | `stet test --scripts` |
| stress/ | A program that draws tangles of shorthands. It's outside test/ because its time limits need an optimized build | test/tangled.sh times it, and stress/tangled.tests counts its work |

In this folder, nested_schemas.tests and the files that begin with `random_` compare the package with a slow model on drawn schemas. These files have no tests of their own:

| File | What it provides |
|-|-|
| model.tests | The slow model, which must share no code with the package |
| drawing.tests | Random models, and records for them |
| comparison.tests | Checks that make the same call on the package and on the model |
| schemas.tests | The schemas that several files use |
| helpers.tests | The package's calls, taking and returning JSON text |
| helpers.stet | The helpers that test/ and stress/ need too |
