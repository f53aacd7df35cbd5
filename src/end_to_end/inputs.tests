// The files that several of the end-to-end tests share.

pub const three = "strategy,style\nlong,Trend\nshort,Trend\nfx,Carry\n"

pub const three_scores = """
  ,long,short,fx
  long,1,-0.9,-0.20
  short,-0.9,1,-0.000
  fx,-0.20,-0.000,1
  """

pub const four = "strategy,style\nw,Trend\nx,Carry\ny,Value\nz,Value\n"

pub const five = "strategy,style\nv,Trend\nw,Trend\nx,Carry\ny,Carry\nz,Value\n"

// Five strategies have room for nine of their ten pairs, and y and z are the pair left out.
pub const five_scores = """
  a,b,similarity
  v,w,0.95
  v,x,0.9
  v,y,0.85
  w,x,0.9
  w,y,0.85
  x,y,0.8
  v,z,0.8
  w,z,0.75
  x,z,0.72
  y,z,0.7
  """

pub const seven = "strategy,style\ngap,Event\nfx,Carry\nbond,Carry\nfast,Trend\nmid,Trend\nslow,trend\ncheap,Value\n"

pub const seven_rated = """
  strategy,style,Sharpe
  gap,Event,
  fx,Carry,0.9
  bond,Carry,0.90
  fast,Trend,-0.2
  mid,Trend,0.8
  slow,trend,
  cheap,Value,1.4
  """

pub const seven_scores = """
  ,gap,fx,bond,fast,mid,slow,cheap
  gap,1,0.699999999999,0.1,0.1,0.1,0.1,0.1
  fx,0.699999999999,1,0.75,0.1,0.1,0.1,0.1
  bond,0.1,0.75,1,0.1,0.1,0.1,0.1
  fast,0.1,0.1,0.1,1,0.88,0.62,0.55
  mid,0.1,0.1,0.1,0.88,1,0.910,0.7
  slow,0.1,0.1,0.1,0.62,0.910,1,0.73
  cheap,0.1,0.1,0.1,0.55,0.7,0.73,1
  """

pub const traded = """
  strategy,style,Sharpe
  fast,Trend,0.8
  mid,Trend,1.1
  slow,Trend,0.9
  cheap,Value,1.4
  fx,Carry,0.7
  bond,Carry,0.5
  gap,Event,
  """

pub const traded_scores = """
  ,fast,mid,slow,cheap,fx,bond,gap
  fast,1,0.85,0.72,0.55,0.1,0.1,0.1
  mid,0.85,1,0.91,0.7,0.1,0.1,0.1
  slow,0.72,0.91,1,0.6,0.1,0.1,0.1
  cheap,0.55,0.7,0.6,1,0.1,0.1,0.1
  fx,0.1,0.1,0.1,0.1,1,0.75,0.1
  bond,0.1,0.1,0.1,0.1,0.75,1,0.1
  gap,0.1,0.1,0.1,0.1,0.1,0.1,1
  """
