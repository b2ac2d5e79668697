// The eight jobs, in the order that they're played. Saved stacks refer to a job by its name and
// to a piece by its place in the stock, so change a job's name if you change its shelves or lots.
import ./job { Job }
import ./plan { with_damper_open }
import ./work { Work, lot }

pub const jobs: List<Job> = [
  Job {
    name: "first-firing",
    title: "First firing",
    brief: "Reds need the hot floor, yellows and greens the warm middle, and blues the cool corners. "
      + "Leave a clear square round every glazed pot.",
    work: Work {
      kiln: :small,
      shelves: [15],
      lots: [
        lot(2, "Ines", :oxblood, :mug),
        lot(1, "Ines", :plum, :cup),
        lot(1, "Tomas", :honey, :mug),
        lot(1, "Tomas", :celadon, :bud_vase),
        lot(2, "Wren", :turquoise, :bud_vase),
        lot(2, "Bo", none, :planter),
      ],
    },
    goals: [20, 40, 54],
    example: with_damper_open([
      (0, 0, 4), (1, 6, 0), (2, 10, 0), (3, 3, 0), (4, 8, 5), (5, 5, 5), (6, 2, 5), (7, 12, 5),
    ]),
  },
  Job {
    name: "bowl-night",
    title: "Bowl night",
    brief: "The evening class threw little but bowls. "
      + "Bare ones can nest, with the widest at the bottom. Glazed ones would never come apart.",
    work: Work {
      kiln: :small,
      shelves: [13, 7],
      lots: [
        lot(2, "Bo", none, :salad_bowl),
        lot(4, "Bo", none, :soup_bowl),
        lot(4, "Noor", none, :rice_bowl),
        lot(2, "Ines", :plum, :soup_bowl),
        lot(2, "Tomas", :celadon, :rice_bowl),
        lot(2, "Wren", :cobalt, :rice_bowl),
        lot(1, "Wren", :turquoise, :cup),
      ],
    },
    goals: [20, 35, 44],
    example: with_damper_open([
      (0, 0, 3), (1, 8, 7), (2, 0, 4), (3, 0, 5), (4, 1, 7), (5, 1, 8), (6, 1, 9), (7, 1, 6),
      (8, 12, 8), (9, 9, 0), (10, 9, 1), (11, 12, 9), (12, 3, 0), (17, 10, 4), (18, 8, 8),
    ]),
  },
  Job {
    name: "open-house",
    title: "Open house",
    brief: "Everyone wants something on show. "
      + "The gas kiln has a burner on each side, and its half shelves needn't be level with each other.",
    work: Work {
      kiln: :gas,
      shelves: [11, 11, 11, 11],
      lots: [
        lot(2, "Ines", :oxblood, :mug),
        lot(1, "Kenji", :plum, :teapot),
        lot(1, "Tomas", :honey, :jug),
        lot(3, "Tomas", :celadon, :mug),
        lot(2, "Wren", :cobalt, :mug),
        lot(3, "Wren", :turquoise, :cup),
        lot(1, "Noor", :turquoise, :soup_bowl),
        lot(2, "Bo", none, :planter),
        lot(3, "Bo", none, :soup_bowl),
        lot(3, "Noor", none, :cup),
      ],
    },
    goals: [50, 75, 94],
    example: with_damper_open([
      (0, 0, 9), (1, 0, 4), (2, 11, 11), (3, 11, 6), (4, 2, 0), (5, 6, 0), (7, 14, 0), (8, 6, 5),
      (9, 17, 7), (10, 2, 5), (11, 13, 7), (12, 1, 10), (13, 5, 10), (14, 8, 10), (15, 19, 12),
      (16, 13, 12),
    ]),
  },
  Job {
    name: "tall-order",
    title: "A tall order",
    brief: "Tall vases take a lot of headroom. "
      + "Stand them together, and fit short shelves into the space that's left.",
    work: Work {
      kiln: :bottle,
      shelves: [17, 10, 10, 7],
      lots: [
        lot(2, "Kenji", :oxblood, :tall_vase),
        lot(2, "Ines", :plum, :cup),
        lot(2, "Tomas", :celadon, :tall_vase),
        lot(3, "Tomas", :honey, :bud_vase),
        lot(2, "Wren", :cobalt, :bud_vase),
        lot(2, "Wren", :turquoise, :rice_bowl),
        lot(2, "Bo", none, :tall_vase),
        lot(4, "Noor", none, :rice_bowl),
        lot(2, "Noor", none, :mug),
      ],
    },
    goals: [50, 75, 94],
    example: with_damper_open([
      (0, 0, 14), (2, 7, 5), (3, 0, 8), (5, 2, 0), (6, 9, 0), (7, 12, 0), (8, 8, 6), (9, 12, 6),
      (11, 5, 9), (14, 2, 9), (15, 4, 15), (16, 10, 15), (20, 0, 16), (21, 0, 15), (22, 0, 17),
      (23, 14, 15),
    ]),
  },
  Job {
    name: "long-fire",
    title: "The long fire",
    brief: "The wood kiln burns at one end, so here the heat runs from left to right. "
      + "Sort the work along it.",
    work: Work {
      kiln: :wood,
      shelves: [13, 13, 9, 9],
      lots: [
        lot(1, "Kenji", :oxblood, :moon_jar),
        lot(1, "Ines", :plum, :jug),
        lot(3, "Ines", :plum, :cup),
        lot(2, "Tomas", :celadon, :teapot),
        lot(3, "Tomas", :honey, :mug),
        lot(1, "Wren", :cobalt, :jug),
        lot(2, "Wren", :turquoise, :mug),
        lot(2, "Noor", :cobalt, :cup),
        lot(2, "Bo", none, :salad_bowl),
        lot(3, "Bo", none, :soup_bowl),
        lot(3, "Noor", none, :bud_vase),
      ],
    },
    goals: [50, 80, 97],
    example: with_damper_open([
      (0, 0, 6), (1, 13, 4), (2, 10, 8), (4, 2, 0), (5, 1, 7), (11, 15, 0), (12, 8, 0), (13, 6, 7),
      (14, 20, 5), (15, 10, 9), (16, 19, 0), (17, 15, 5), (18, 14, 9), (26, 17, 9),
    ]),
  },
  Job {
    name: "blue-month",
    title: "Blue month",
    brief: "All of the glaze is blue, and most of this kiln is too hot for it. "
      + "Crowd the lower shelves on purpose, to hold back the heat.",
    work: Work {
      kiln: :wood,
      shelves: [26, 17, 9],
      lots: [
        lot(4, "Wren", :cobalt, :mug),
        lot(3, "Wren", :turquoise, :bud_vase),
        lot(2, "Noor", :turquoise, :teapot),
        lot(4, "Noor", :cobalt, :cup),
        lot(3, "Bo", none, :planter),
        lot(4, "Bo", none, :mug),
        lot(3, "Kenji", none, :soup_bowl),
      ],
    },
    goals: [50, 75, 94],
    example: with_damper_open([
      (0, 0, 8), (1, 9, 3), (2, 0, 3), (3, 13, 9), (4, 9, 9), (5, 5, 9), (6, 1, 9), (10, 10, 4),
      (11, 16, 4), (13, 19, 0), (14, 16, 0), (15, 22, 0), (16, 10, 0), (17, 1, 0), (18, 17, 9),
      (20, 5, 0), (22, 6, 4), (23, 1, 6), (24, 1, 4), (25, 1, 5),
    ]),
  },
  Job {
    name: "tea-party",
    title: "The tea party",
    brief: "Three tea sets want three different heats. "
      + "A full shelf low down cools every one above it, so leave some margin.",
    work: Work {
      kiln: :bottle,
      shelves: [17, 17, 9, 8],
      lots: [
        lot(2, "Ines", :oxblood, :teapot),
        lot(3, "Ines", :plum, :cup),
        lot(2, "Tomas", :celadon, :teapot),
        lot(4, "Tomas", :honey, :cup),
        lot(2, "Wren", :cobalt, :teapot),
        lot(3, "Wren", :turquoise, :cup),
        lot(1, "Kenji", :honey, :jug),
        lot(5, "Bo", none, :rice_bowl),
        lot(3, "Noor", none, :mug),
      ],
    },
    goals: [45, 70, 87],
    example: with_damper_open([
      (0, 0, 3), (1, 0, 14), (2, 0, 8), (3, 9, 10), (6, 6, 0), (7, 9, 0), (8, 2, 0), (9, 2, 4),
      (10, 3, 9), (11, 9, 11), (15, 11, 15), (16, 3, 15), (19, 12, 11), (20, 11, 4), (21, 13, 1),
      (24, 13, 0),
    ]),
  },
  Job {
    name: "winter-market",
    title: "Winter market",
    brief: "It's the last firing before the market, and the rack has never been so full. "
      + "Make every square count.",
    work: Work {
      kiln: :gas,
      shelves: [22, 22, 14, 8],
      lots: [
        lot(2, "Kenji", :oxblood, :mug),
        lot(3, "Ines", :plum, :cup),
        lot(2, "Ines", :oxblood, :rice_bowl),
        lot(1, "Tomas", :celadon, :teapot),
        lot(2, "Tomas", :honey, :bud_vase),
        lot(4, "Noor", :honey, :cup),
        lot(1, "Wren", :cobalt, :moon_jar),
        lot(4, "Wren", :turquoise, :cup),
        lot(2, "Noor", :cobalt, :rice_bowl),
        lot(1, "Bo", none, :jug),
        lot(3, "Bo", none, :soup_bowl),
        lot(4, "Kenji", none, :cup),
      ],
    },
    goals: [55, 85, 107],
    example: with_damper_open([
      (0, 0, 8), (1, 0, 4), (3, 14, 11), (4, 16, 0), (5, 2, 0), (7, 6, 0), (11, 10, 0), (12, 1, 9),
      (14, 2, 5), (15, 14, 5), (16, 17, 5), (17, 5, 5), (18, 4, 9), (19, 19, 12), (20, 11, 5),
      (21, 8, 5), (22, 10, 9), (24, 15, 12), (32, 17, 9),
    ]),
  },
]

pub fn job_after(job: Job) -> Job? { jobs.get((try jobs.find(job)) + 1) }
