# A name with a colon begins a group. Its words follow, between commas or on lines of their own.

Foods:
  apple, banana, bread, butter, carrot, cheese, cherry, custard, gravy, honey, ice cream, lemon
  melon, muffin, onion, pancake, peach, pepper, potato, pudding, rice, salad, soup, toast, turkey

Animals:
  badger, beaver, camel, dolphin, donkey, elephant, ferret, giraffe, goat, hedgehog, horse, lion
  monkey, mouse, otter, panda, rabbit, sheep, squirrel, tiger, turkey, walrus, whale, zebra

Flowers:
  bluebell, buttercup, crocus, daffodil, dahlia, daisy, foxglove, heather, iris, jasmine, lavender
  lilac, lily, marigold, orchid, pansy, peony, poppy, primrose, rose, snowdrop, sweet pea, tulip
  violet
