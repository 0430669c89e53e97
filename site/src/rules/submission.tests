import ./samples { samples }

expect parse(write(samples)) == samples
expect parse(`{}`) is none
expect parse(`{"problems": [{"givens": [{"id": 1}], "steps": [{"id": 1}]}]}`) is none
expect parse(`{"problems": [{"answers": [{"id": 1, "step": 1000000000}]}]}`) is none
