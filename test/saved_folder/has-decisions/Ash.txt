While this file is here, Keep or Destroy won't open without this town's file in decisions/.
