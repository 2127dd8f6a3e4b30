{
  "series": 12,
  "parallel": 3,
  "cell_volts": 3.60,
  "pitch_mm": 22.00,
  "new_plate_setback_mm": 0.50,
  "spacing_table": "15, 0.5; 40, 1; 60, 1.5; 150, 2.5; 500, 4",
  "cells": [
    "+-+-+-",
    "+-+-+-",
    "+-+-+-",
    "-+-+-+",
    "-+-+-+",
    "-+-+-+"
  ],
  "top_plates": [
    {
      "spots": "r1c1 r1c2 r2c1 r2c2 r3c1 r3c2",
      "setback_mm": 0.50
    },
    {
      "spots": "r1c3 r1c4 r2c3 r2c4 r3c3 r3c4",
      "setback_mm": 0.50
    },
    {
      "spots": "r1c5 r1c6 r2c5 r2c6 r3c5 r3c6",
      "setback_mm": 0.50
    },
    {
      "spots": "r4c1 r4c2 r5c1 r5c2 r6c1 r6c2",
      "setback_mm": 0.50
    },
    {
      "spots": "r4c3 r4c4 r5c3 r5c4 r6c3 r6c4",
      "setback_mm": 0.50
    },
    {
      "spots": "r4c5 r4c6 r5c5 r5c6 r6c5 r6c6",
      "setback_mm": 0.50
    }
  ],
  "bottom_plates": [
    {
      "spots": "r1c1 r2c1 r3c1",
      "setback_mm": 0.50
    },
    {
      "spots": "r1c2 r1c3 r2c2 r2c3 r3c2 r3c3",
      "setback_mm": 0.50
    },
    {
      "spots": "r1c4 r1c5 r2c4 r2c5 r3c4 r3c5",
      "setback_mm": 0.50
    },
    {
      "spots": "r1c6 r2c6 r3c6 r4c6 r5c6 r6c6",
      "setback_mm": 0.50
    },
    {
      "spots": "r4c1 r5c1 r6c1",
      "setback_mm": 0.50
    },
    {
      "spots": "r4c2 r4c3 r5c2 r5c3 r6c2 r6c3",
      "setback_mm": 0.50
    },
    {
      "spots": "r4c4 r4c5 r5c4 r5c5 r6c4 r6c5",
      "setback_mm": 0.50
    }
  ]
}
