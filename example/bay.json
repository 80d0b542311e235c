{
  "cell_meters": 500,
  "coast": [
    "########################",
    "########....######...###",
    "###...........###.....##",
    ".......................#",
    ".......................#",
    "..........###..........#",
    ".........####..........#",
    "..........##...........#",
    "##....................##",
    "#####.........##.....###",
    "#######.....#####...####",
    "########################"
  ],
  "settling_age_hours": { "from": 336, "until": 672 },
  "beds": [
    { "name": "Long Sand", "at": [[9250, 1250], [9750, 1250], [9250, 750]] },
    { "name": "North Cove", "at": [[4750, 5250], [5250, 5250]] },
    { "name": "Church Rocks", "at": [[9750, 4750], [10250, 4750]] }
  ],
  "rafts": [
    { "name": "Heron", "at": [[7750, 4250]] },
    { "name": "Otter", "at": [[10750, 2250]] },
    { "name": "Tern", "at": [[4250, 1750]] },
    { "name": "Seal", "at": [[2750, 3750]] }
  ],
  "tide": {
    "frame_seconds": 11178,
    "mixing_m2_per_s": 1,
    "frames": [
      {
        "east": [
          [0,0,0,0,0,0,0,0,0,0,0,0,0,0,0,0,0,0,0,0,0,0,0,0],
          [0,0,0,0,0,0,0,0,35,77,75,33,0,0,0,0,0,0,0,-1,-1,0,0,0],
          [0,0,0,60,137,158,164,168,146,115,108,117,105,41,0,0,0,7,12,7,0,-2,0,0],
          [285,284,285,242,185,167,158,149,136,127,126,127,128,129,113,83,66,47,28,17,8,-1,-2,0],
          [282,273,258,228,193,169,150,134,122,132,140,137,152,137,99,79,64,50,35,24,15,7,2,0],
          [283,269,247,218,189,164,140,115,87,36,0,0,0,30,66,70,64,52,40,30,20,12,4,0],
          [287,272,244,209,183,158,132,99,40,0,0,0,0,28,64,73,67,56,44,33,25,17,6,0],
          [293,289,247,192,174,154,130,110,99,49,0,0,38,83,91,89,77,59,46,36,29,24,11,0],
          [0,0,59,137,167,153,123,113,112,137,154,158,141,127,128,115,92,60,44,35,30,14,0,0],
          [0,0,0,0,0,40,98,105,98,108,116,129,115,44,0,0,25,44,35,30,14,0,0,0],
          [0,0,0,0,0,0,0,28,66,80,74,32,0,0,0,0,0,11,22,10,0,0,0,0],
          [0,0,0,0,0,0,0,0,0,0,0,0,0,0,0,0,0,0,0,0,0,0,0,0]
        ],
        "north": [
          [0,0,0,0,0,0,0,0,0,0,0,0,0,0,0,0,0,0,0,0,0,0,0,0],
          [0,0,0,0,0,0,0,0,39,11,-5,-29,0,0,0,0,0,0,4,4,5,0,0,0],
          [0,0,0,64,22,9,5,8,57,22,-7,-43,-19,-37,0,0,0,11,10,8,10,6,0,0],
          [4,3,7,86,35,16,11,15,31,25,-1,-21,-35,-67,-15,-7,-2,15,10,9,11,12,7,0],
          [8,5,9,28,18,9,7,12,26,46,1,-7,-16,-82,-37,-17,-7,3,6,8,11,13,16,0],
          [8,0,-6,0,-1,-4,-5,0,16,32,0,0,0,-71,-34,-18,-10,-3,2,7,11,14,18,0],
          [4,-8,-30,-22,-18,-21,-22,-24,-31,0,0,0,0,-4,-11,-12,-12,-7,-1,5,11,15,16,0],
          [1,-6,-86,-40,-28,-38,-37,-44,-65,-44,0,0,42,39,7,-6,-18,-13,-4,5,13,18,7,0],
          [0,0,-63,-24,-15,-68,-44,-50,-54,-63,0,12,63,66,6,-2,-40,-22,-7,6,17,10,0,0],
          [0,0,0,0,0,-44,-23,-57,-38,-26,5,40,22,40,0,0,-29,-30,-8,10,10,0,0,0],
          [0,0,0,0,0,0,0,-32,-15,-7,5,28,0,0,0,0,0,-16,-3,6,0,0,0,0],
          [0,0,0,0,0,0,0,0,0,0,0,0,0,0,0,0,0,0,0,0,0,0,0,0]
        ]
      },
      {
        "east": [
          [0,0,0,0,0,0,0,0,0,0,0,0,0,0,0,0,0,0,0,0,0,0,0,0],
          [0,0,0,0,0,0,0,0,4,8,7,3,0,0,0,0,0,0,-5,-10,-5,0,0,0],
          [0,0,0,5,13,15,15,15,11,6,4,4,1,-1,0,0,0,-8,-14,-12,-12,-7,0,0],
          [4,10,14,13,10,10,9,7,4,0,-2,-1,-2,-7,-14,-18,-22,-19,-13,-10,-10,-11,-6,0],
          [2,5,7,7,6,5,4,2,-2,-8,-9,-6,1,0,-6,-10,-12,-11,-8,-6,-6,-5,-2,0],
          [0,0,1,1,1,1,0,-2,-7,-6,0,0,0,-1,-2,-3,-4,-4,-3,-2,-1,0,0,0],
          [-2,-4,-5,-4,-4,-4,-3,-2,-1,0,0,0,0,1,2,3,3,2,2,3,4,4,2,0],
          [-4,-11,-11,-9,-9,-8,-5,-2,4,4,0,0,-3,-1,6,9,10,8,7,8,9,11,6,0],
          [0,0,-5,-13,-16,-14,-9,-5,0,5,7,4,3,7,15,20,18,13,11,11,14,8,0,0],
          [0,0,0,0,0,-5,-12,-10,-5,-2,-1,-2,0,2,0,0,8,14,12,13,7,0,0,0],
          [0,0,0,0,0,0,0,-4,-8,-8,-6,-2,0,0,0,0,0,5,10,5,0,0,0,0],
          [0,0,0,0,0,0,0,0,0,0,0,0,0,0,0,0,0,0,0,0,0,0,0,0]
        ],
        "north": [
          [0,0,0,0,0,0,0,0,0,0,0,0,0,0,0,0,0,0,0,0,0,0,0,0],
          [0,0,0,0,0,0,0,0,4,0,-1,-3,0,0,0,0,0,0,-5,0,5,0,0,0],
          [0,0,0,5,2,1,0,0,4,0,-3,-6,-3,1,0,0,0,-8,-9,1,9,7,0,0],
          [4,2,2,8,3,1,-1,-2,-2,-3,-3,-5,-8,-2,-2,-2,-2,-11,-5,2,8,12,6,0],
          [9,6,5,5,3,0,-2,-5,-7,-8,-2,-2,-4,-11,-7,-5,-4,-5,-2,3,8,12,15,0],
          [11,7,6,4,2,0,-3,-8,-14,-6,0,0,0,-16,-10,-7,-5,-3,0,4,8,12,17,0],
          [10,6,6,4,2,0,-3,-9,-17,0,0,0,0,-17,-10,-7,-5,-3,1,5,9,13,15,0],
          [4,3,9,4,2,2,-1,-6,-12,-4,0,0,-3,-11,-7,-6,-7,-4,1,6,10,14,6,0],
          [0,0,5,2,1,7,1,-1,-5,-6,-1,-2,-6,-1,-3,-2,-11,-6,1,7,13,8,0,0],
          [0,0,0,0,0,5,1,4,-1,-2,-2,-4,-3,2,0,0,-8,-9,0,9,7,0,0,0],
          [0,0,0,0,0,0,0,4,0,-1,-1,-2,0,0,0,0,0,-5,0,5,0,0,0,0],
          [0,0,0,0,0,0,0,0,0,0,0,0,0,0,0,0,0,0,0,0,0,0,0,0]
        ]
      },
      {
        "east": [
          [0,0,0,0,0,0,0,0,0,0,0,0,0,0,0,0,0,0,0,0,0,0,0,0],
          [0,0,0,0,0,0,0,0,-28,-62,-61,-27,0,0,0,0,0,0,-10,-20,-9,0,0,0],
          [0,0,0,-49,-111,-128,-133,-139,-125,-103,-101,-110,-103,-43,0,0,0,-23,-40,-30,-25,-12,0,0],
          [-278,-264,-257,-215,-164,-147,-139,-134,-128,-127,-129,-130,-132,-143,-141,-119,-110,-86,-54,-37,-27,-22,-10,0],
          [-279,-264,-245,-215,-181,-158,-142,-130,-127,-148,-159,-149,-151,-137,-112,-99,-88,-71,-52,-37,-26,-17,-6,0],
          [-282,-268,-246,-217,-188,-163,-140,-119,-102,-47,0,0,0,-31,-70,-77,-72,-60,-46,-33,-22,-13,-4,0],
          [-290,-281,-254,-218,-191,-165,-137,-103,-41,0,0,0,0,-27,-61,-67,-62,-51,-39,-27,-17,-8,-2,0],
          [-301,-311,-270,-211,-193,-170,-141,-114,-90,-40,0,0,-44,-85,-78,-70,-58,-44,-31,-20,-10,-1,1,0],
          [0,0,-69,-162,-199,-181,-141,-123,-112,-127,-141,-150,-136,-113,-98,-76,-55,-34,-22,-12,-3,1,0,0],
          [0,0,0,0,0,-50,-121,-125,-108,-112,-118,-132,-114,-41,0,0,-9,-16,-11,-3,0,0,0,0],
          [0,0,0,0,0,0,0,-35,-82,-96,-86,-37,0,0,0,0,0,-1,-1,0,0,0,0,0],
          [0,0,0,0,0,0,0,0,0,0,0,0,0,0,0,0,0,0,0,0,0,0,0,0]
        ],
        "north": [
          [0,0,0,0,0,0,0,0,0,0,0,0,0,0,0,0,0,0,0,0,0,0,0,0],
          [0,0,0,0,0,0,0,0,-32,-10,3,23,0,0,0,0,0,0,-15,-3,5,0,0,0],
          [0,0,0,-53,-18,-8,-6,-9,-50,-22,2,32,12,39,0,0,0,-27,-28,-7,8,7,0,0],
          [4,2,-3,-70,-29,-14,-13,-20,-35,-31,-5,12,19,62,10,3,-2,-37,-20,-6,5,12,6,0],
          [10,7,1,-18,-12,-8,-11,-22,-41,-62,-4,3,8,60,23,7,-2,-13,-9,-2,5,10,13,0],
          [15,15,17,9,6,4,-2,-15,-43,-43,0,0,0,38,14,5,0,-3,-2,1,6,10,15,0],
          [15,21,43,31,23,21,15,7,-4,0,0,0,0,-29,-10,-2,1,1,2,4,7,10,13,0],
          [7,11,103,49,33,42,34,32,40,35,0,0,-48,-61,-22,-6,5,6,6,7,8,10,6,0],
          [0,0,73,28,18,81,47,47,43,50,-2,-16,-75,-68,-11,-3,18,11,8,8,9,5,0,0],
          [0,0,0,0,0,54,25,65,37,21,-9,-48,-27,-37,0,0,14,12,8,8,5,0,0,0],
          [0,0,0,0,0,0,0,39,16,6,-7,-33,0,0,0,0,0,5,3,4,0,0,0,0],
          [0,0,0,0,0,0,0,0,0,0,0,0,0,0,0,0,0,0,0,0,0,0,0,0]
        ]
      },
      {
        "east": [
          [0,0,0,0,0,0,0,0,0,0,0,0,0,0,0,0,0,0,0,0,0,0,0,0],
          [0,0,0,0,0,0,0,0,4,8,7,3,0,0,0,0,0,0,-5,-10,-5,0,0,0],
          [0,0,0,5,13,15,15,15,11,6,4,4,1,-1,0,0,0,-8,-14,-12,-12,-7,0,0],
          [4,10,14,13,10,10,9,7,4,0,-2,-1,-2,-7,-14,-18,-22,-19,-13,-10,-10,-11,-6,0],
          [2,5,7,7,6,5,4,2,-2,-8,-9,-6,1,0,-6,-10,-12,-11,-8,-6,-6,-5,-2,0],
          [0,0,1,1,1,1,0,-2,-7,-6,0,0,0,-1,-2,-3,-4,-4,-3,-2,-1,0,0,0],
          [-2,-4,-5,-4,-4,-4,-3,-2,-1,0,0,0,0,1,2,3,3,2,2,3,4,4,2,0],
          [-4,-11,-11,-9,-9,-8,-5,-2,4,4,0,0,-3,-1,6,9,10,8,7,8,9,11,6,0],
          [0,0,-5,-13,-16,-14,-9,-5,0,5,7,4,3,7,15,20,18,13,11,11,14,8,0,0],
          [0,0,0,0,0,-5,-12,-10,-5,-2,-1,-2,0,2,0,0,8,14,12,13,7,0,0,0],
          [0,0,0,0,0,0,0,-4,-8,-8,-6,-2,0,0,0,0,0,5,10,5,0,0,0,0],
          [0,0,0,0,0,0,0,0,0,0,0,0,0,0,0,0,0,0,0,0,0,0,0,0]
        ],
        "north": [
          [0,0,0,0,0,0,0,0,0,0,0,0,0,0,0,0,0,0,0,0,0,0,0,0],
          [0,0,0,0,0,0,0,0,4,0,-1,-3,0,0,0,0,0,0,-5,0,5,0,0,0],
          [0,0,0,5,2,1,0,0,4,0,-3,-6,-3,1,0,0,0,-8,-9,1,9,7,0,0],
          [4,2,2,8,3,1,-1,-2,-2,-3,-3,-5,-8,-2,-2,-2,-2,-11,-5,2,8,12,6,0],
          [9,6,5,5,3,0,-2,-5,-7,-8,-2,-2,-4,-11,-7,-5,-4,-5,-2,3,8,12,15,0],
          [11,7,6,4,2,0,-3,-8,-14,-6,0,0,0,-16,-10,-7,-5,-3,0,4,8,12,17,0],
          [10,6,6,4,2,0,-3,-9,-17,0,0,0,0,-17,-10,-7,-5,-3,1,5,9,13,15,0],
          [4,3,9,4,2,2,-1,-6,-12,-4,0,0,-3,-11,-7,-6,-7,-4,1,6,10,14,6,0],
          [0,0,5,2,1,7,1,-1,-5,-6,-1,-2,-6,-1,-3,-2,-11,-6,1,7,13,8,0,0],
          [0,0,0,0,0,5,1,4,-1,-2,-2,-4,-3,2,0,0,-8,-9,0,9,7,0,0,0],
          [0,0,0,0,0,0,0,4,0,-1,-1,-2,0,0,0,0,0,-5,0,5,0,0,0,0],
          [0,0,0,0,0,0,0,0,0,0,0,0,0,0,0,0,0,0,0,0,0,0,0,0]
        ]
      }
    ]
  }
}
